// Corrects a scan that has one character misread, once agreements and scans have had their say.
import ./evidence { fits }
import ./load { Load }
import ./spelling { characters, is_one_off }

// `believed` has, for each carcass, the animal that it's agreed or scanned to be. Returns, for each
// carcass, the animal that its scan is corrected to.
pub fn find(load: Load, believed: [Int?]) -> List<Int?> {
  tags = load.animals.map(animal => characters(animal.tag.code))
  suggested: List<Int?> = List.filled_by(load.carcasses.size, carcass => {
    if believed[carcass] is none { suggest(load, tags, carcass) } else { none }
  })

  // An animal can only be one carcass, and nothing says which of two slips was its own.
  List.filled_by(load.carcasses.size, carcass => {
    animal = try suggested[carcass]
    if load.agreed.is_set_aside[animal] or believed.has(animal) { return none }
    if suggested.count(other => other == animal) > 1 { return none }
    animal
  })
}

// Returns the animal that the carcass's scan points to. `tags` has each animal's, in characters.
fn suggest(load: Load, tags: [List<Text>], at: Int) -> Int? {
  carcass = load.carcasses[at].carcass
  scan = try carcass.scans.first()
  if carcass.scans.any(other => other != scan) { return none }
  if load.animals.any(animal => animal.tag == scan) { return none }

  scanned = characters(scan.code)
  var found: Int? = none
  for number, animal in load.animals {
    if fits(animal, carcass, load.dressing) and is_one_off(scanned, tags[number]) {
      if found is not none { return none }
      found = number
    }
  }

  found
}
