// The fish of the reef. Each is one row of a table, so its name, species and colors can't change
// from one visit to the next.
import json { Json }

// Locals have no other cleaner, so they wait. Visitors roam, and have other stations to try.
pub table Species | label: Str   | is_local: Bool | is_predator: Bool {
  grouper         | "grouper"    | true           | true
  eel             | "moray eel"  | true           | true
  sweetlips       | "sweetlips"  | true           | false
  parrotfish      | "parrotfish" | false          | false
  tang            | "tang"       | false          | false
}

// `first_day` is when the fish first comes across the station.
pub table Fish | title: Str | species: Species | first_day: Int {
  gus          | "Gus"      | :grouper         | 1
  pia          | "Pia"      | :parrotfish      | 1
  dot          | "Dot"      | :sweetlips       | 1
  morag        | "Morag"    | :eel             | 1
  zip          | "Zip"      | :tang            | 1
  humbug       | "Humbug"   | :sweetlips       | 1
  rio          | "Rio"      | :parrotfish      | 1
  bertha       | "Bertha"   | :grouper         | 2
  sunny        | "Sunny"    | :tang            | 2
  slink        | "Slink"    | :eel             | 3
  opal         | "Opal"     | :parrotfish      | 3
  mabel        | "Mabel"    | :sweetlips       | 4
}

pub Fish is Json

pub fn Fish.is_local(self) -> Bool { @species.is_local }

// A client bolts at this many bites.
pub fn Fish.most_bites(self) -> Int {
  if @is_local() { 2 } else { 1 }
}

// Such as "local grouper" or "visiting tang".
pub fn Fish.kind(self) -> Text {
  "{if @is_local() { "local" } else { "visiting" }} {@species.label}"
}
