// The island that the game is played on.
import ./island { Island }

const chart = """
  ~~~.......~~~......~~
  ~..L++1+++.~..+++M..~
  ~..+.....+....+..+..~
  ...+.....+++2++..+...
  .+++.....+....+..3...
  .+.......4....+..+++.
  .5....++++.~~.6....+.
  .+....+..+.~~.+....+.
  .O++7++..+....++8++F.
  ...+.....+....+......
  ~..+.....++H+9+....~~
  ~..+++++++.......~~~~
  ~~.........~~~~~~~~~~
  """

pub fn home_island() -> Island { Island(chart) }
