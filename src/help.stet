// The shipwright's handbook.
import ./thread

pub type Topic = basics | design | build | threads | crew | example

pub const first_steps = "Type help for the handbook, or help example for a first ship.\n"

// Only a command's lines are indented, which is how `usage` finds them.
const basics = """
  The giant wants ships in his bottles, and his fingers don't fit. Design parts,
  feed them folded through the neck, climb in, fasten them, tie threads and climb
  out. He tugs on every half minute. If the whole ship goes up in one tug, with
  no part left over and nobody inside, it goes on his shelf with your name.
  Beware: an unheld ship is shelved as soon as it can be, and that's for good. If
  you mean to add more, type hold before you tie its first thread.

    begin BOTTLE SHIP'S NAME   start a ship in a flask, a magnum or a demijohn,
                               whose necks take 4, 3 and 2 rows
    look [N]                   see your bottle, or number N
    replay [N]                 watch its latest raising again
    hold                       keep the giant away from the bottle you're at
    release [PLAYER]           lift your hold, or as the owner someone else's
    shelf [PAGE]               see the finished ships
    help [TOPIC]               read about: design, build, threads, crew, example
    quit                       go home, leaving everything as it is

  """

const design = """
  New parts wait on the bench. To change one that's there, make it again.

    hull NAME ROW ROW ...      draw a hull section, from the top down
    mast NAME LENGTH [left|right [POST]]   make a mast, hinged on a post
    sail NAME left|right WIDTH WIDTH ...   cut a sail's rows, from the top down
    scrap NAME                 throw away a part that's on the bench

  A hull is drawn with # plank, = wale, o gunport, - spar, \\ bow, / stern and a
  dot for a gap. One that's taller than the neck has to go in as layers.
  A mast lies to the right unless you say left, which is harder to raise. Its post
  is 1 high unless you say otherwise. A taller one lets it lie over another mast.
  A sail goes in furled (ss), and opens to its side once its mast is upright.

  """

const build = """
  X and Y are read off the rulers. They place a mast's foot, or any other part's
  lower left corner. A part only goes where there's a clear way to carry it.

    feed PART                  from outside: slide it in as far as it will go
    in                         climb in through the neck
    move PART X Y              leave a loose part hanging in a sling there
    fasten PART X Y            fasten a hull section or a mast there
    fasten SAIL on MAST [at HEIGHT]   fasten a sail along a mast
    unfasten PART              make it loose again
    withdraw PART              take a loose part back out to the bench
    out                        climb out

  The first hull section sits in the putty, on row 0, and the others have to touch
  the hull. A mast stands on the hull, and takes one sail on each side.
  A sail on the side that its mast folds to lies underneath. Move it there first,
  and lay the mast over it.

  """

const threads = """
  A thread runs from its knot to the ring (O) in the neck, and out to the giant.

    tie PART [at HEIGHT] [via X Y] [slack SPANS]   rig a mast or a sail
    untie PART                 take its thread off
    try [SPANS] [PART SLACK ...]   see at once what the giant's tug would do
    keep                       tie the slacks that your last trial named

  The giant draws all the threads together, by up to {thread.reach} spans. A span is a cell.
  A thread pulls nothing until its slack is gone, so slack sets what moves first.
  He lets go of a thread when its part is up. A snag stops everything.
  A thread pulls its knot toward the ring. To pull the other way, as for a sail
  that opens right, lead it via an eye on the hull, further right than the knot.
  That thread needs enough slack to let the mast go up first, often 15 or more.
  A mast is tied at its top. A lower knot raises it in fewer spans.
  A sail's thread will lift its mast too, if it pulls the right way.

  Anyone at a bottle may try it. Nobody else sees that, and it changes nothing.
  "try 4" stops after 4 spans, and "try jib 3 main 0" uses those slacks, just for
  that trial. You're told when each thread goes taut, and how many spans get its
  part up. If you're in the crew and its slacks work, type keep, from inside or
  out. Each thread that it named gets that slack, at the same knot and eye.

  """

const crew = """
  Anyone can watch, but only a ship's crew can work on it. With one of you feeding
  parts and another inside, nobody has to climb in and out.

    yard [PAGE]                list the unfinished ships
    visit N                    walk over to a bottle
    say WORDS                  talk to the whole yard
    invite PLAYER              take someone into your crew
    dismiss PLAYER             send them away
    fetch PLAYER               haul out a worker who has nodded off inside
    abandon N                  give up a ship of yours for good

  Each of the crew can put their own hold on the bottle, from inside or out. It
  stays, even if they go home, until it's released or they're dismissed. The giant
  comes on the next half minute after the last hold goes.

  """

const example = """
  Type these one at a time to build a cutter, and then wait for the giant.

  begin flask Minnow
  hull keel ---\\==o==o==o==o===/ ....\\#############/
  mast main 9
  sail jib left 1 2 3 4 5 6 7
  feed keel
  in
  fasten keel 7 0
  out
  sail spanker right 3 5 5 6 6 7 7
  feed main
  feed jib
  feed spanker
  in
  move spanker 19 2
  fasten main 17 2
  fasten spanker on main
  fasten jib on main
  tie jib
  tie spanker via 26 1 slack 15
  out

  """

pub table page(topic: Topic) -> Str {
  :basics  => basics
  :design  => design
  :build   => build
  :threads => threads
  :crew    => crew
  :example => example
}

// The page that explains a command.
pub fn topic_of(verb: Str) -> Topic? {
  Topic.all.first_where(topic => page(topic).contains("\n  {verb} "))
}

// The ways to write a command, or none at all if there's no such command.
pub fn usage(verb: Str) -> List<Text> {
  topic = topic_of(verb) else return []
  entries = page(topic).lines().filter(line => line.starts_with("  {verb} "))
  entries.map(line => "{line.trim().cut_text("   ").0}")
}

expect usage("fasten") == ["fasten PART X Y", "fasten SAIL on MAST [at HEIGHT]"]
expect usage("dance").is_empty()
expect page(each(Topic.all)).lines().all(line => line.size <= 80)
