// The list of regions. The proofs take two names for two regions, so no place may get a second one.
// What a paper's regions mean for its puzzles is in readership.tests.
import server/scenarios
import ../share/prefectures { all_of_japan }
import ./main { play }
import ./testing/accounts { signed_in }
import ./testing/dates { daily }
import ./testing/office { Office, add_paper, set_regions, stocked_office }

// ## Adding a region

// In the order of their official codes, as the list of regions is.
const in_japanese = """
  北海道 青森県 岩手県 宮城県 秋田県 山形県 福島県 茨城県 栃木県 群馬県 埼玉県 千葉県
  東京都 神奈川県 新潟県 富山県 石川県 福井県 山梨県 長野県 岐阜県 静岡県 愛知県 三重県
  滋賀県 京都府 大阪府 兵庫県 奈良県 和歌山県 鳥取県 島根県 岡山県 広島県 山口県 徳島県
  香川県 愛媛県 高知県 福岡県 佐賀県 長崎県 熊本県 大分県 宮崎県 鹿児島県 沖縄県
  """

// Other ways to type a name that's in Latin letters.
fn retyped(name: Str) -> List<Text> {
  var wide = ""
  for byte in name.bytes {
    wide.push_char(if byte == ' ' { '\u{3000}' } else { Char(Int(byte) + 0xfee0) })
  }

  [
    wide,
    name.upper_ascii(),
    name.replace("o", "ō"),
    name.replace("o", "o\u{302}"),
    name.replace("a", "a\u{200b}"),
    name.replace(" ", "-"),
    "{name}.",
  ]
}

test "Tokyo can't be added again under its Japanese name" with scenarios {
  play(() => {
    expect signed_in("admin").send(Server.regions.add("東京都")) fails e
      and e.message == "Tokyo is already a region."
  })
}

test "no prefecture can be added again, in English or in Japanese" with scenarios {
  play(() => {
    editor = signed_in("admin")
    for i, japanese in in_japanese.words().list() {
      english = copy all_of_japan()[i]
      short = japanese.strip_suffix("県")
        else japanese.strip_suffix("府")
        else japanese.strip_suffix("都")
        else japanese
      ending = if japanese.ends_with("府") { "fu" } else if i == 12 { "to" } else { "ken" }
      others: List<Text> = [japanese, short, "{english} Prefecture", "{english}-{ending}"]
      for name in others + retyped(english) {
        expect editor.send(Server.regions.add(name)) fails e
          and e.message == "{english} is already a region."
      }
    }
  })
}

test "Japan can't be added as a region apart from its prefectures" with scenarios {
  play(() => {
    editor = signed_in("admin")
    for name in retyped("Japan") + retyped("all of Japan") + ["日本", "全国"] {
      expect editor.send(Server.regions.add(name)) fails e
        and e.message == "For a national paper, choose all of Japan on its form."
    }
  })
}

test "different places abroad can each be added, but only once" with scenarios {
  // Paris and Bali differ only by a mark.
  places: List<Text> = ["Sao Paulo", "Toronto", "Narathiwat", "Little Tokyo", "パリ", "バリ"]
  play(() => {
    editor = signed_in("admin")
    for name in places { editor.send(Server.regions.add(name)) }
    for name in retyped("Sao Paulo") + ["São Paulo"] {
      expect editor.send(Server.regions.add(name)) fails e
        and e.message == "Sao Paulo is already a region."
    }

    expect editor.send(Server.regions.add("ﾊﾟﾘ")) fails e
      and e.message == "パリ is already a region."
    expect Set.of(editor.send(Server.regions.list())[47..]) == Set.of(places)
  })
}

// ## Removing one

test "a region abroad is added once, and stays while a paper lists it" with scenarios {
  play(() => {
    editor = signed_in("admin")
    editor.send(Server.regions.add(" Hawaii "))
    for name in ["HAWAII", "tokyo"] {
      expect editor.send(Server.regions.add(name)) fails e
        and e.message.contains("already a region")
    }

    pacific = add_paper(editor, "Pacific", ["Hawaii"])
    expect editor.send(Server.regions.remove("hawaii")) fails e
      and e.message == "Hawaii can't be removed while Pacific lists it."
    set_regions(editor, pacific, ["Okinawa"])
    editor.send(Server.regions.remove("Hawaii"))
    expect editor.send(Server.regions.list()).size == 47
  })
}

test "a region abroad stays while a paper is moving into it" with scenarios {
  play(() => {
    Office { editor, times, .. } = stocked_office()
    editor.send(Server.regions.add("Hawaii"))
    set_regions(editor, times.id, ["Osaka"], moving_into: ["Hawaii"])
    expect editor.send(Server.regions.remove("Hawaii")) fails e
      and e.message == "Hawaii can't be removed while Times lists it."
    set_regions(editor, times.id, ["Osaka"])
    editor.send(Server.regions.remove("Hawaii"))
    expect editor.send(Server.regions.list()) == all_of_japan()
  })
}

test "a region abroad stays while a puzzle counts as having gone there" with scenarios {
  play(() => {
    Office { editor, sudoku, post, times, .. } = stocked_office()
    for name in ["Hawaii", "Guam"] { editor.send(Server.regions.add(name)) }
    set_regions(editor, post.id, ["Tokyo", "Chiba", "Hawaii"])
    expect post.supply(editor, sudoku, daily(15, [:easy])) == [1]
    set_regions(editor, post.id, ["Tokyo", "Chiba"])
    set_regions(editor, times.id, ["Osaka", "Guam"])
    set_regions(editor, times.id, ["Osaka"])

    expect editor.send(Server.regions.remove("Hawaii")) fails e
      and e.message == "Hawaii can't be removed, since No. 1 has gone there."
    editor.send(Server.regions.remove("Guam"))
    expect editor.send(Server.regions.list())[47..] == ["Hawaii"]
  })
}

test "a region abroad stays once a puzzle has gone to a paper that was moving into it"
    with scenarios {
  play(() => {
    Office { editor, sudoku, post, .. } = stocked_office()
    for name in ["Hawaii", "Guam"] { editor.send(Server.regions.add(name)) }
    set_regions(editor, post.id, ["Tokyo"], moving_into: ["Hawaii"])
    expect post.supply(editor, sudoku, daily(15, [:easy])) == [1]

    // This move is called off before anything is confirmed.
    set_regions(editor, post.id, ["Tokyo"], moving_into: ["Guam"])
    _ = post.order(sudoku, daily(16, [:easy]))
    set_regions(editor, post.id, ["Tokyo"])

    editor.send(Server.regions.remove("Guam"))
    expect editor.send(Server.regions.remove("Hawaii")) fails e
      and e.message == "Hawaii can't be removed, since No. 1 has gone there."
  })
}
