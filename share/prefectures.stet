// Japan's prefectures, which are the regions that every desk starts with. Each has a tile on a map
// of 12 columns, where Okinawa is an inset at the top left.
pub table Prefecture | label: Str  | column: Int | row: Int | kanji: Str {
  hokkaido           | "Hokkaido"  | 12          | 1        | "北海道"
  aomori             | "Aomori"    | 12          | 2        | "青森"
  iwate              | "Iwate"     | 12          | 3        | "岩手"
  miyagi             | "Miyagi"    | 12          | 4        | "宮城"
  akita              | "Akita"     | 11          | 3        | "秋田"
  yamagata           | "Yamagata"  | 11          | 4        | "山形"
  fukushima          | "Fukushima" | 12          | 5        | "福島"
  ibaraki            | "Ibaraki"   | 12          | 7        | "茨城"
  tochigi            | "Tochigi"   | 12          | 6        | "栃木"
  gunma              | "Gunma"     | 11          | 6        | "群馬"
  saitama            | "Saitama"   | 11          | 7        | "埼玉"
  chiba              | "Chiba"     | 12          | 8        | "千葉"
  tokyo              | "Tokyo"     | 11          | 8        | "東京"
  kanagawa           | "Kanagawa"  | 11          | 9        | "神奈川"
  niigata            | "Niigata"   | 11          | 5        | "新潟"
  toyama             | "Toyama"    | 10          | 5        | "富山"
  ishikawa           | "Ishikawa"  | 9           | 5        | "石川"
  fukui              | "Fukui"     | 8           | 6        | "福井"
  yamanashi          | "Yamanashi" | 10          | 7        | "山梨"
  nagano             | "Nagano"    | 10          | 6        | "長野"
  gifu               | "Gifu"      | 9           | 6        | "岐阜"
  shizuoka           | "Shizuoka"  | 10          | 8        | "静岡"
  aichi              | "Aichi"     | 9           | 7        | "愛知"
  mie                | "Mie"       | 8           | 8        | "三重"
  shiga              | "Shiga"     | 8           | 7        | "滋賀"
  kyoto              | "Kyoto"     | 7           | 6        | "京都"
  osaka              | "Osaka"     | 6           | 7        | "大阪"
  hyogo              | "Hyogo"     | 6           | 6        | "兵庫"
  nara               | "Nara"      | 7           | 7        | "奈良"
  wakayama           | "Wakayama"  | 7           | 8        | "和歌山"
  tottori            | "Tottori"   | 5           | 6        | "鳥取"
  shimane            | "Shimane"   | 4           | 6        | "島根"
  okayama            | "Okayama"   | 5           | 7        | "岡山"
  hiroshima          | "Hiroshima" | 4           | 7        | "広島"
  yamaguchi          | "Yamaguchi" | 3           | 7        | "山口"
  tokushima          | "Tokushima" | 5           | 10       | "徳島"
  kagawa             | "Kagawa"    | 5           | 9        | "香川"
  ehime              | "Ehime"     | 4           | 9        | "愛媛"
  kochi              | "Kochi"     | 4           | 10       | "高知"
  fukuoka            | "Fukuoka"   | 2           | 8        | "福岡"
  saga               | "Saga"      | 1           | 8        | "佐賀"
  nagasaki           | "Nagasaki"  | 1           | 9        | "長崎"
  kumamoto           | "Kumamoto"  | 1           | 10       | "熊本"
  oita               | "Oita"      | 2           | 9        | "大分"
  miyazaki           | "Miyazaki"  | 2           | 10       | "宮崎"
  kagoshima          | "Kagoshima" | 1           | 11       | "鹿児島"
  okinawa            | "Okinawa"   | 1           | 4        | "沖縄"
}

pub fn is_prefecture(region: Str) -> Bool { Prefecture.all.any(it => it.label == region) }

pub fn all_of_japan() -> List<Text> { Prefecture.all.map(it => Text(it.label)) }

expect Set.of(Prefecture.all.map(it => (it.column, it.row))).size == 47
