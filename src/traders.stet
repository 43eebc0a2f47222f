// The cast. Everybody is on every map, and the seed decides where they work.

pub table Trader | letter: Char | called: Str     | trade: Str {
  seller         | 'S'          | "Mama Senami"   | "bread"
  clinic         | 'A'          | "Nurse Amina"   | "clinic canoe"
  beans          | 'B'          | "Iya Bisi"      | "hot beans"
  phones         | 'C'          | "Chidi"         | "phone repairs"
  timber         | 'D'          | "Dossou"        | "timber"
  fish           | 'F'          | "Folake"        | "smoked fish"
  cloth          | 'G'          | "Gbemi"         | "tailoring"
  nets           | 'K'          | "Kossi"         | "nets"
  provisions     | 'N'          | "Ngozi"         | "provisions"
  peppers        | 'P'          | "Peace"         | "peppers"
  corn           | 'R'          | "Risi"          | "roast corn"
  school         | 'T'          | "Teacher Tunde" | "school canoe"
  water          | 'W'          | "Wale"          | "drinking water"
  customer       | 'Z'          | "Mr. Zosu"      | "boat repairs"
}

pub const trader_count = Trader.all.size

test "no two traders share a letter" {
  expect Set.of(Trader.all.map(trader => trader.letter)).size == trader_count
}
