// The village as it really was, and the family's story.
import ./boom { Note, Thing }
import ./tunnel { Cellar }
import ./village { Place }

pub const title = "THE HOUSE UNDER THE DUNE"

pub const opening = """
  You were six when the dune took the village, and you drew this map the week you left. It has two suns, a blue goat, Papa lying down, a whale, and your own house much too big. You have come back to find out why.
  You stand on the crest with one flask. The truck is waiting at the gate.
  """

pub table name_of(place: Place) -> Str {
  :home      => "your house"
  :aunt      => "Aunt Zahra's"
  :widow     => "Widow Noor's"
  :weavers   => "the weavers'"
  :gate      => "the gate"
  :well_yard => "the well yard"
  :fig_yard  => "the fig yard"
  :school    => "the school"
  :dyer      => "the dyer's"
  :bakery    => "the bakery"
  :smithy    => "the smithy"
  :potter    => "the potter's"
  :inn       => "the inn"
  :shop      => "the sweet shop"
  :baths     => "the baths"
  :mill      => "the mill"
  :dovecote  => "the dovecote"
  :tower     => "the watchtower"
  :palms     => "the date palms"
  :garden    => "the garden"
  :camel_pen => "the camel pen"
  :hives     => "the beehives"
  :market    => "the market"
  :graves    => "the graveyard"
}

pub table uncovering(place: Place) -> Str {
  :home      => "Your house. It is one room. You can touch both walls at once."
  :aunt      => "This isn't your kitchen. It has its own front door, and Aunt Zahra's name on it."
  :widow     => "You drew this as your upstairs. It is Widow Noor's house, with a cot by the bed."
  :weavers   => "You drew this as your playroom. It is the weavers' house, and that was their loom."
  :gate      => "The gate is standing open. Nobody saw any point in shutting it."
  :well_yard => "The well yard, its rim grooved by ropes. Stairs go down beside the well."
  :fig_yard  => "The fig yard. Under the bleached tree, stairs go down into the cool."
  :school    => "The school has six benches. The date is still on the board."
  :dyer      => "The dyer's vats are in a row. One has a bite out of its wooden lid."
  :bakery    => "The bakery. You put your hand in the oven, as you were never allowed to."
  :smithy    => "The smithy. Worn-out shovel blades are stacked as high as your hip."
  :potter    => "The potter's shelves are full of jars, and every jar is full of sand."
  :inn       => "The inn, which you took for a palace, had three beds."
  :shop      => "The sweet shop's counter was a cliff. It comes up to your belt."
  :baths     => "The baths. Green tiles, dry as biscuits, still look wet."
  :mill      => "The mill. A round track is worn in the floor, one donkey wide."
  :dovecote  => "The dovecote. A gecko looks out of one of its hundred doors."
  :tower     => "The watchtower. Notches on the sill count the paces to the dune, fewer each year."
  :palms     => "The date palms. One has kept a green leaf up in the air all this time."
  :garden    => "The garden's little channels still know where the water should go."
  :camel_pen => "The camel pen. A fennec has moved in, and listens to you with its whole head."
  :hives     => "The beehives. When the dune hums, for a moment they sound lived in."
  :market    => "The market, where the whole world came on Thursdays, is nine paces across."
  :graves    => "The graveyard. You sweep Grandmother's stone with your sleeve."
}

pub table inside(cellar: Cellar) -> Str {
  :well_stairs => "You are under the well yard, where the old water tunnel begins."
  :cistern     => "You are on the cistern's ledge. Your breath comes back to you, much larger."
  :vault       => "Sand ticks down from a crack in this vault. It wouldn't bear a slide."
  :home        => "You are in your own cellar. Your height is chalked on a post, up to six."
  :fig_stairs  => "You are under the fig yard, where roots hang through the tunnel's roof."
}

pub const inside_cleared_vault = "You are in the vault, under a roof of packed sand."

pub table sound_of(note: Note) -> Str {
  :ring    => "bim"
  :hum     => "buumm"
  :drone   => "boooommm"
  :groan   => "BOOOOOOMMMM"
  :thunder => "B O O O O O O M M M M M"
}

pub table title_of(thing: Thing) -> Str {
  :teacups => "the teacups"
  :collar  => "the goat's collar"
  :shovel  => "Papa's shovel"
  :bell    => "the school bell"
  :cistern => "the cistern"
}

pub table trembling(thing: Thing) -> Str {
  :teacups => "Teacups chatter"
  :collar  => "A goat's collar jingles"
  :shovel  => "A shovel sings against its nail"
  :bell    => "The school bell tolls"
  :cistern => "The cistern moans, and its seal cracks,"
}

pub table mistake(thing: Thing) -> Str {
  :teacups => "why your house is so big"
  :collar  => "why the goat is blue"
  :shovel  => "why Papa is lying down"
  :bell    => "why there are two suns"
  :cistern => "why there is a whale"
}

pub table explanation(thing: Thing) -> Str {
  :teacups => "Four teacups, no two alike, each with your name scratched under it. The year Mama was in the hospital, three neighbors each kept a cup for you, and left their doors open. You drew the four houses as one because nobody ever told you that they weren't all yours."
  :collar  => "A collar with a tin bell, stained indigo. The day Mama left, you wouldn't stop crying, until the dyer's goat came down the street bright blue. An accident, he said. But the stain stops neatly at the buckle, and there are brush marks in it."
  :shovel  => "Papa's shovel, its blade worn down to the size of your hand. You drew him lying down because he slept all day, and you told your teacher he was lazy. He dug all night, every night, so that in the morning you could open the door and notice nothing."
  :bell    => "The school bell, with a lamp bracket wired inside its polished mouth. When sandstorms turned noon brown, Miss Amal climbed onto the roof and held it toward the road, lit, until every child was in. There really were two suns. One of them had aching arms."
  :cistern => "There is still water at the bottom. Far off some sand slips, and the great tank takes up the note and sings it. You used to wake at night to that sound, terrified of the dune. That's no dune, Papa said. That's only our whale."
}

pub table ending(keepsakes: Int) -> Str {
  0     => "You climb into the truck with the map as you brought it. Perhaps it was right."
  1..=3 => "You climb into the truck. Some of the map makes sense now. The rest stays down there in the dark, trembling a little whenever the dune moves."
  else  => "You climb into the truck with the cups, the collar, the bell and the shovel. You had meant to correct the map, and you get as far as finding a pencil. But there's nothing wrong with it. Tomorrow you will take it to Papa, who sleeps at night now, and ask him about the whale."
}

test "every place has a name of its own" {
  expect Set.of(Place.all.map(place => name_of(place))).size == Place.all.size
}
