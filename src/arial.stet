// Measures text by the widths of Arial's letters, since an SVG can't measure its own.
import unicode

// Arial's Latin, Greek and Cyrillic, by their width in hundredths of the font's size, rounded up.
const letters_by_width: List<(Int, Text)> = [
  (17, "\u{2044}"),
  (19, "′"),
  (20, "'"),
  (23, "ijlįĵĺļłſΐίιϊіј‘’‚‛"),
  (26, "|¦"),
  (28, " !,./:;I[\\]ft\u{a0}·ÌÍÎÏìíîïĨĩĪīĬĭĮİıţŧțΙΪІЇї"),
  (30, "ľ"),
  (33, "ℓ"),
  (34, "()-`r\{}¡¨²³´¸¹ŀŕŗřˆˇˉ˘˙˚˛˜\u{02dd}΄΅‐‑“”„‹›‾"),
  (36, "\"•\u{2033}"),
  (37, "ºгѓⁿ"),
  (38, "ªť"),
  (39, "*Ί"),
  (40, "°τ"),
  (42, "ґ"),
  (44, "кќ"),
  (45, "ĳέεζξ"),
  (46, "зт"),
  (47, "^"),
  (49, "ςҐ"),
  (50, "JcksvxyzçýÿćĉċčĴķĸśŝşšŷźżžșγκλνЈсухѕўỳ‼"),
  (52, "эє"),
  (53, "χчь"),
  (54, "¶в"),
  (55, "±÷ΰυϋύЃГпя"),
  (
    56,
    "#$0123456789?L_abdeghnopqu¢£¤¥§«¯»àáâãäåèéêëðñòóôõöùúûüþāăąđēĕėęěĝğġģĥħĹĻĽĿŁńņňŋ"
      + "ōŏőũūŭůűųƒǻΓήδηθοόаеийнорѐёђћѝџѳ–‗†‡₣₤€",
  ),
  (57, "ρ"),
  (58, "µάαβμбц"),
  (59, "+<=>~¬×ЌКдл"),
  (61, "ŉЗ℮"),
  (62, "FTZ¿ßøďŢŤŦŹŻŽǿȚΖΣΤσТ"),
  (63, "ъ"),
  (64, "ЎУ"),
  (65, "Ξφ"),
  (66, "БЛЬ"),
  (67, "&ABEKPSVXYÀÁÂÃÄÅÈÉÊËÝÞĀĂĄĒĔĖĘĚĶŚŜŞŠŶŸǺȘΆΑΒΔΕΚΛΡΥΧΫЀЁЅАВЕРХЧжỲ"),
  (68, "Д"),
  (69, "πм"),
  (72, "ψЄЏИЙПЭы"),
  (73, "CDHNRUwÇÐÑÙÚÛÜĆĈĊČĎĐĤĦŃŅŇŊŔŖŘŨŪŬŮŰŲŵΗΝΠЍНСЯẁẃẅ"),
  (74, "©®ĲЦ"),
  (75, "Ωю"),
  (76, "Ώ"),
  (77, "Ф"),
  (78, "GOQÒÓÔÕÖØĜĞĠĢŌŎŐǾΌΘΟОѲ"),
  (79, "Έωώ"),
  (80, "ΦЪ"),
  (81, "ш"),
  (82, "њ"),
  (83, "фщ"),
  (84, "Mm¼½¾ΉΜΨМ⅛⅜⅝⅞"),
  (86, "ΎЋ"),
  (87, "Ђ"),
  (89, "%æǽЫ℅"),
  (91, "љ"),
  (92, "Ш"),
  (93, "Ж"),
  (94, "Щ"),
  (95, "WœŴẀẂẄ"),
  (100, "ÆŒǼ—―…‰™"),
  (102, "@ЊЮ"),
  (106, "Љ"),
  (108, "№"),
  (110, "₧"),
]

// Any other letter is taken to be this wide for each column that it has in a terminal.
const column_width = 50

pub fn listed_width(letter: Str) -> Int? {
  [composed] = unicode.nfc(letter).char_list() else return none
  letters_by_width.first_where(((_, letters)) => letters.chars.has(composed)).map(row => row.0)
}

pub fn letter_width(letter: Str) -> Int {
  listed_width(letter) else (column_width * unicode.display_width(letter))
}

pub fn width(text: Str, size: Int) -> Int {
  (unicode.graphemes(text).list().sum(letter_width) * size).ceil_div(100)
}
