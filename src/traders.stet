// The cast. Everybody is on every map, and the seed decides where they work.

// A player can type a row's own name too. Most of those are a cargo, as in "a cloth boat".
pub table Trader | letter: Char | called: Str     | trade: Str       | name_is_cargo: Bool {
  seller         | 'S'          | "Mama Senami"   | "bread"          | false
  clinic         | 'A'          | "Nurse Amina"   | "clinic canoe"   | true
  beans          | 'B'          | "Iya Bisi"      | "hot beans"      | true
  phones         | 'C'          | "Chidi"         | "phone repairs"  | true
  timber         | 'D'          | "Dossou"        | "timber"         | true
  fish           | 'F'          | "Folake"        | "smoked fish"    | true
  cloth          | 'G'          | "Gbemi"         | "tailoring"      | true
  nets           | 'K'          | "Kossi"         | "nets"           | true
  provisions     | 'N'          | "Ngozi"         | "provisions"     | true
  peppers        | 'P'          | "Peace"         | "peppers"        | true
  corn           | 'R'          | "Risi"          | "roast corn"     | true
  school         | 'T'          | "Teacher Tunde" | "school canoe"   | true
  water          | 'W'          | "Wale"          | "drinking water" | true
  customer       | 'Z'          | "Mr. Zosu"      | "boat repairs"   | false
}

pub const trader_count = Trader.all.size

test "no two traders share a letter" {
  expect Set.of(Trader.all.map(trader => trader.letter)).size == trader_count
}
