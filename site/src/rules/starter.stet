// The web that a class sees first. It's a simplified lesson, and its sources say so, so that
// nothing here can be taken for the word of someone in the community.
import ./entries { Entry, gists_of }
import ./food_web { FoodWeb, Id, Link, LocalName }
import ./seasons { Season }
import ./species { Habitat, Picture, Species, Spot, Thousandths }

const lesson = "Starter lesson"
const word_list = "Starter word list, to check with a speaker"

// A living thing's id is its picture's name.
const living_things: List<(Picture, Text, Habitat, Thousandths, Thousandths, Text?)> = [
  (:bear, "Polar bears", :ice, 680, 200, "ᓇᓄᖅ nanuq"),
  (:seal, "Ringed seals", :ice, 510, 330, "ᓇᑦᑎᖅ nattiq"),
  (:walrus, "Walruses", :ice, 920, 290, "ᐊᐃᕕᖅ aiviq"),
  (:beluga, "Belugas", :sea, 810, 415, "ᕿᓚᓗᒐᖅ qilalugaq"),
  (:cod, "Arctic cod", :sea, 635, 540, "ᐆᒐᖅ uugaq"),
  (:char, "Arctic char", :sea, 800, 650, "ᐃᖃᓗᒃ iqaluk"),
  (:amphipod, "Amphipods", :sea, 490, 670, "ᑭᖑᒃ kinguk"),
  (:copepod, "Copepods", :sea, 595, 865, none),
  (:algae, "Algae", :sea, 775, 865, none),
  (:clam, "Clams", :sea, 930, 770, none),
  (:murre, "Murres", :sky, 835, 90, "ᐊᒃᐸ akpa"),
  (:owl, "Snowy owls", :sky, 205, 95, "ᐅᒃᐱᒃ ukpik"),
  (:fox, "Arctic foxes", :land, 335, 250, "ᑎᕆᒐᓐᓂᐊᖅ tiriganniaq"),
  (:wolf, "Wolves", :land, 85, 310, "ᐊᒪᕈᖅ amaruq"),
  (:lemming, "Lemmings", :land, 210, 460, "ᐊᕕᙵᖅ avinngaq"),
  (:caribou, "Caribou", :land, 80, 590, "ᑐᒃᑐ tuktu"),
  (:goose, "Snow geese", :land, 335, 590, "ᑲᖑᖅ kanguq"),
  (:plant, "Tundra plants", :land, 255, 800, none),
  (:lichen, "Lichens", :land, 85, 870, none),
]

const all_year: List<Season> = Season.all
const thaw: List<Season> = [:spring, :summer, :early_fall]
const open_water: List<Season> = [:summer, :early_fall]

// Each row is an eater, its food, the seasons and a note.
const feeding: List<(Picture, Picture, List<Season>, Text)> = [
  (:bear, :seal, [:winter, :early_spring, :spring, :freeze_up], "Bears hunt seals from the ice."),
  (:bear, :beluga, [:early_spring, :spring], "At narrow cracks in the ice."),
  (:bear, :walrus, [:early_fall, :freeze_up], "Mostly the young or the weak."),
  (:bear, :goose, [:summer], "Bears on shore raid the nests."),
  (:seal, :cod, all_year, ""),
  (:seal, :amphipod, open_water, "Young seals eat the most."),
  (:walrus, :clam, all_year, "They feel for clams with their whiskers."),
  (:beluga, :cod, all_year, ""),
  (:beluga, :char, open_water, "Near the mouths of rivers."),
  (:murre, :cod, [:spring, :summer], "They carry fish to their chicks on the cliffs."),
  (:char, :amphipod, open_water, "Char come down from the lakes to feed in the sea."),
  (:cod, :amphipod, all_year, ""),
  (:cod, :copepod, all_year, ""),
  (:amphipod, :copepod, all_year, ""),
  (:copepod, :algae, [:early_spring, :spring, :summer, :early_fall], "Algae need the light."),
  (:clam, :algae, thaw, "Algae sink to the bottom."),
  (:fox, :seal, [:winter, :early_spring], "What the bears leave, and pups in their dens."),
  (:fox, :lemming, all_year, ""),
  (:fox, :goose, [:spring, :summer], "Eggs and goslings."),
  (:owl, :lemming, thaw, ""),
  (:wolf, :caribou, all_year, ""),
  (:caribou, :lichen, all_year, "In winter they dig through the snow for it."),
  (:caribou, :plant, thaw, ""),
  (:lemming, :plant, all_year, "They feed under the snow all winter."),
  (:goose, :plant, thaw, ""),
]

table season_name(season: Season) -> Text {
  :winter       => "ᐅᑭᐅᖅ ukiuq"
  :early_spring => "ᐅᐱᕐᖓᒃᓵᖅ upirngaksaaq"
  :spring       => "ᐅᐱᕐᖔᖅ upirngaaq"
  :summer       => "ᐊᐅᔭᖅ aujaq"
  :early_fall   => "ᐅᑭᐊᒃᓵᖅ ukiaksaaq"
  :freeze_up    => "ᐅᑭᐊᖅ ukiaq"
}

pub fn web() -> FoodWeb {
  build() catch _ { panic("the starter names something that it lacks") }
}

const first_species = web().species
const first_gists = gists_of(web())

// Whether a living thing is still as the starter has it. Where it stands doesn't count.
pub fn has_species(id: Id, species: Species) -> Bool {
  first_species.get(id) is some(first) and Species { ..species, spot: first.spot } == first
}

// Whether a link or a name is still as the starter has it.
pub fn has_entry(entry: Entry) -> Bool { first_gists.has(entry.gist()) }

fn build() -> FoodWeb {
  var built = FoodWeb.empty()
  for (picture, name, habitat, x, y, local_name) in living_things {
    id = picture.name
    built.put_species(id, Species { name, picture, habitat, spot: Spot { x, y } })
    text = local_name else continue
    built.put_name(id, LocalName { subject: :species(id), text, source: word_list })
  }

  for (eater, food, seasons, note) in feeding {
    link = Link { eater: eater.name, food: food.name, seasons, source: lesson, note }
    built.put_link("{eater.name}-{food.name}", link)
  }

  for season in Season.all {
    name = LocalName { subject: :season(season), text: season_name(season), source: word_list }
    built.put_name(season.name, name)
  }

  built
}

test "no row of the starter replaces another" {
  expect (web().species.size, web().links.size, web().names.size) == (19, 25, 20)
}
