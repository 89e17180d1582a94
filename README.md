# The Giant's Bottled Fleet
A game for plain line-by-line TCP clients, in which players build ships inside a giant's bottles.
