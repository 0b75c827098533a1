= big_house red red red red orange orange purple orange red
          ,/\.   S s
      ,-'/ // '-.|#|
  ,-'/ // / // / '-.
</_/_//_/_//_/_//_/_\>

 | [+]  MY HOWSE [+] |
 | zZz       ,--. ME |
 | o--<-<    | o|  O |
 |_PAPA______|__|_/^\|
= gate orange orange orange red
   ,-~~-.
  ||    ||
  ||    ||
    GAYT
= well_yard blue blue blue purple
    ':'
  ,-~~-._/)
 (o__,___/
  WAYL YARD
= fig_yard green green orange purple
   (@&@&)
  (&@&&@)
    )(  _-"
  FIG YARD
= school yellow red red purple
 \O/   \O/
  /^^^^^\
  |_ABC_|
   SKOOL
= dyer blue blue blue pink
 ))
(oo)####,
  "/\ /\
 BLOO GOTE
= bakery pink orange orange red
    s S
  ,-----.
 (_/_/_/_)
    BRED
= smithy yellow purple purple red
  * \ ' *
  <=====]
    /_\
 BANG BANG
= potter orange orange orange green
  )(   _
 (  ) ) (
 (__)(___)
    POTS
= inn pink purple purple pink
  P  ^  P
  |\/ \/|
  |o_n_o|
   PALISS
= shop pink red pink red
  (@) (@)
   |>o<|
  [_____]
  SWEETS!!
= baths blue blue green blue
  o O  o
 \~~~~~~~/
  \_____/
  BATH NO!
= mill orange orange purple green
      /)/)
 (+)-(..)
 /_\  ||||
   DONKY
= dovecote purple pink pink blue
 v  /\  v
   |oo| v
   |oo|
   BERDS
= tower red red red orange
   |^^^|>
    |o|
    |_|
   TOWWER
= palms green orange orange green
 -\|/-\|/-
   )   (
   (   )
   DAYTS
= garden pink green green red
  @  *  @
 \|/\|/\|/
 ww'ww'www
  FLOWRS
= camel_pen yellow yellow orange blue
  /\/\ _o
 (____/
  || ||
   KAMMEL
= hives yellow yellow orange purple
 z  _  8z
   (=)  z
  (=n=)
  BEES OW
= market red green orange blue
 /vVvVvV\
 |oo8o0o|
 |_|  |_|
   MARKIT
= graves pink purple green purple
   *   _
  n | ( )
 w'w'w'ww
   NANNA
= real_house bold bold bold
 ┌┴─┴──┴─┴┐
 │ ▫    ▫ │
 └───┤ ├──┘
= real_home bold bold bold
   ┌┴──┴┐
   │  ▫ │
   └┤ ├─┘
= real_yard bold bold bold
 ┌──┐  ┌──┐
 │ ○   ≡≡ │
 └────────┘
= real_gate bold bold bold
 ┌─╥────╥─┐
 │ ║    ║ │
 ┴─╨    ╨─┴
= real_tower bold bold bold
   ┌┬┬┬┬┐
   │ ▫▫ │
  ─┴────┴─
= real_grove bold bold bold
  ┬  ┬   ┬
  │  │ ┬ │
 ─┴──┴─┴─┴─
= real_ground bold bold bold
 ┌─┬─  ─┬─┐
 ├  ·  ·  ┤
 └─┴────┴─┘
= cellar plain plain plain plain
╭──────────╮
│          │
│          │
╰──────────╯
