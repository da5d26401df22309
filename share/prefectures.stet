// Japan's prefectures, which are the regions that every desk starts with. Each has a tile on a map
// of 12 columns, where Okinawa is an inset at the top left.
pub table Prefecture | label: Str  | column: Int | row: Int {
  hokkaido           | "Hokkaido"  | 12          | 1
  aomori             | "Aomori"    | 12          | 2
  iwate              | "Iwate"     | 12          | 3
  miyagi             | "Miyagi"    | 12          | 4
  akita              | "Akita"     | 11          | 3
  yamagata           | "Yamagata"  | 11          | 4
  fukushima          | "Fukushima" | 12          | 5
  ibaraki            | "Ibaraki"   | 12          | 7
  tochigi            | "Tochigi"   | 12          | 6
  gunma              | "Gunma"     | 11          | 6
  saitama            | "Saitama"   | 11          | 7
  chiba              | "Chiba"     | 12          | 8
  tokyo              | "Tokyo"     | 11          | 8
  kanagawa           | "Kanagawa"  | 11          | 9
  niigata            | "Niigata"   | 11          | 5
  toyama             | "Toyama"    | 10          | 5
  ishikawa           | "Ishikawa"  | 9           | 5
  fukui              | "Fukui"     | 8           | 6
  yamanashi          | "Yamanashi" | 10          | 7
  nagano             | "Nagano"    | 10          | 6
  gifu               | "Gifu"      | 9           | 6
  shizuoka           | "Shizuoka"  | 10          | 8
  aichi              | "Aichi"     | 9           | 7
  mie                | "Mie"       | 8           | 8
  shiga              | "Shiga"     | 8           | 7
  kyoto              | "Kyoto"     | 7           | 6
  osaka              | "Osaka"     | 6           | 7
  hyogo              | "Hyogo"     | 6           | 6
  nara               | "Nara"      | 7           | 7
  wakayama           | "Wakayama"  | 7           | 8
  tottori            | "Tottori"   | 5           | 6
  shimane            | "Shimane"   | 4           | 6
  okayama            | "Okayama"   | 5           | 7
  hiroshima          | "Hiroshima" | 4           | 7
  yamaguchi          | "Yamaguchi" | 3           | 7
  tokushima          | "Tokushima" | 5           | 10
  kagawa             | "Kagawa"    | 5           | 9
  ehime              | "Ehime"     | 4           | 9
  kochi              | "Kochi"     | 4           | 10
  fukuoka            | "Fukuoka"   | 2           | 8
  saga               | "Saga"      | 1           | 8
  nagasaki           | "Nagasaki"  | 1           | 9
  kumamoto           | "Kumamoto"  | 1           | 10
  oita               | "Oita"      | 2           | 9
  miyazaki           | "Miyazaki"  | 2           | 10
  kagoshima          | "Kagoshima" | 1           | 11
  okinawa            | "Okinawa"   | 1           | 4
}

pub fn is_prefecture(region: Str) -> Bool { Prefecture.all.any(it => it.label == region) }

pub fn all_of_japan() -> List<Text> { Prefecture.all.map(it => Text(it.label)) }

expect Set.of(Prefecture.all.map(it => (it.column, it.row))).size == 47
