// The real widths of characters in Arial, in thousandths of the font's size, with ASCII's first.
// Helvetica and Liberation Sans have the same. The tests measure text by these, and not by the
// estimate that the picture is laid out with.

const regular: List<Int> = [
  278, 278, 355, 556, 556, 889, 667, 191, 333, 333, 389, 584, 278, 333, 278, 278, 556, 556, 556,
  556, 556, 556, 556, 556, 556, 556, 278, 278, 584, 584, 584, 556, 1015, 667, 667, 722, 722, 667,
  611, 778, 722, 278, 500, 667, 556, 833, 722, 778, 667, 778, 722, 667, 611, 722, 667, 944, 667,
  667, 611, 278, 278, 278, 469, 556, 333, 556, 556, 500, 556, 556, 278, 556, 556, 222, 222, 500,
  222, 833, 556, 556, 556, 556, 333, 500, 278, 556, 500, 722, 500, 500, 500, 334, 260, 334, 584,
]

const bold: List<Int> = [
  278, 333, 474, 556, 556, 889, 722, 238, 333, 333, 389, 584, 278, 333, 278, 278, 556, 556, 556,
  556, 556, 556, 556, 556, 556, 556, 333, 333, 584, 584, 584, 611, 975, 722, 722, 722, 722, 667,
  611, 778, 722, 278, 556, 722, 611, 833, 722, 778, 667, 778, 722, 667, 611, 722, 667, 944, 667,
  667, 611, 333, 278, 333, 584, 556, 333, 556, 611, 556, 611, 556, 333, 611, 611, 278, 278, 556,
  278, 889, 611, 611, 611, 611, 389, 556, 333, 611, 556, 778, 556, 556, 500, 389, 280, 389, 584,
]

// The other letters and signs that Liberation Sans has, each group after its width.
const other_regular: Map<Char, Int> = by_char("""
  167 \u{2044}\u{2215}
  188 ′  222 įĵĺļłſΐίιϊіј‘’‚‛  260 ¦  274 ∫  278 ·ÌÍÎÏìíîïĨĩĪīĬĭĮİıţŧțΙΪІЇї∙  292 ľ  323 ℓ
  333 ¡¨²³´¸¹ŕŗřˆˇˉ˘˙˚˛˜\u{02dd}΄΅‐‑“”„‹›‾  334 ŀ  350 •
  354 \u{2033}▪▫◦  365 ºгѓⁿ  370 ª  375 ť  384 Ί  395 τ
  400 °  411 ґ  438 кќ  441 ζ  444 ĳ  446 έε  448 ξ  458 зт  482 ς  489 Ґ  494 ∂◊
  500 çýÿćĉċčĴķĸśŝşšŷźżžșγκλνЈсухѕўỳ‼↑↓↕↨♪ﬁﬂ  510 эє♦  521 чь  525 χ  531 в♠  537 ¶  542 ЃГпя
  547 ΰυϋύ  549 ±÷√≈≠≤≥  551 Γ  552 ¯нџ‗
  556 ¢£¤¥§«»àáâãäåèéêëðñòóôõöùúûüþāăąđēĕėęěĝğġģĥħĹĻĽĿŁńņňŋōŏőũūŭů  556 űųƒǻήηθοόаеорѐёђћѳ–†‡₣₤€
  557 δ  559 ийѝ  569 ρ  573 бц  575 β  576 µμ  578 άα  583 ЌКдл≡  584 ¬×−⌐  594 ♥  600 ℮
  604 ŉЗ⌂⌠⌡■□○●◘◙  611 ¿ßøŢŤŦŹŻŽǿȚΖΤТ  612 ∆  615 ď  617 σ  618 Σ  625 ъ  635 ЎУ  648 φ  650 Ξ
  656 БЛЬ♣  667 ÀÁÂÃÄÅÈÉÊËÝÞĀĂĄĒĔĖĘĚĶŚŜŞŠŶŸǺȘΆΑΒΕΚΡΥΧΫЀЁЅАВЕРХЧỲ  668 ΔΛ  669 ж  677 Д  688 м
  690 π  713 ψ∑∞  719 ЄЏИЙПЭы∩  722 ÇÐÑÙÚÛÜĆĈĊČĎĐĤĦŃŅŇŔŖŘŨŪŬŮŰŲŵΗΝΠЍНСЯẁẃẅ  723 Ŋ  735 Ĳ  737 ©®
  740 Ц  748 Ω  750 ю♀♂♫♬  752 Ώ  760 Ф  774 Ό  778 ÒÓÔÕÖØĜĞĠĢŌŎŐǾΘΟОѲ  781 ωώ  784 Έ  792 Ъ
  798 Φ  802 ш  812 њ  823 фщ∏  833 ΜМ  834 ¼½¾⅛⅜⅝⅞  835 Ψ  838 Ή  854 Ћ  855 Ύ  865 Ђ  885 Ы℅
  889 æǽ  906 љ  917 Ш☼  923 Ж  938 Щ  944 œŴẀẂẄ  979 ∟  990 ▲►▼◄  1000 ÆŒǼ—―…‰™←→↔▬  1010 ЊЮ
  1021 ☺  1052 ☻  1057 Љ  1073 №  1094 ₧
  """)

const other_bold: Map<Char, Int> = by_char("""
  167 \u{2044}\u{2215}
  240 ′  274 ∫  276 Ї  278 ·ÌÍÎÏìíîïĨĩĪīĬĭĮįİıĵĺļłſΐΙΪίιϊІіј‘’‚‛∙  280 ¦  281 ї
  333 ¡¨²³´¸¹ţŧțˆˇˉ˘˙˚˛˜\u{02dd}΄‐‑‹›‾  350 •  354 ▪▫◦  365 º  370 ª  385 ľ  389 ŕŗř  396 ⁿ  400 °
  417 гѓ  445 ξ  446 τ  447 ґ  451 έ  460 ζ  465 ΅  474 Ί  475 ε
  479 ŀť\u{2033}  487 Ґ  489 ℓ  490 т
  494 ∂◊  497 з  500 źżžкќ“”„↑↓↕↨♪  510 ♦  520 ς  531 ♠  541 θ  549 ±÷√≈≠≤≥  552 ¯эє‗
  556 ¢£¤¥§«¶»àáâãäåçèéêëýÿāăąćĉċčēĕėęěĳĴķĸśŝşšŷƒǻșγλνЈаесухѐёѕўỳ–  556 †‡₣₤€  558 κ  567 ЃГ
  576 µχ  581 ч  582 ΰυϋύ  583 я≡  584 ¬×−⌐  594 ♥  600 Σ℮  601 Γ  604 нпџ‼⌂⌠⌡■□○●◘◙  606 δ
  610 βЌК  611 ¿ßðñòóôõöøùúûüþđĝğġģĥħĹĻĽĿŁńņňŋōŏőŢŤŦũūŭůűųŹŻŽǿȚΖΤήηοόТорђћѳ  611 ﬁﬂ  612 μ∆
  615 άαвийцьѝ  618 б  619 ρ  622 ЎУ  626 З  635 дл  644 Ξ  656 ♣
  667 ÈÉÊËÝÞĒĔĖĘĚŚŜŞŠŶŸȘΕΛΡΥΧΫЀЅЕРХỲ  669 Ё  684 σ  702 Л  703 Ч  708 ŉ  709 ж  711 ЄЭ  712 Д
  713 ∑∞  715 φ  719 ďΔЏБИЙПЬЯ  722 ÀÁÂÃÄÅÇÐÑÙÚÛÜĀĂĄĆĈĊČĎĐĤĦĶŃŅŇŔŖŘŨŪŬŮŰŲǺΆΑΒΗΚΝΠЍАВНС∩  723 Ŋ
  729 ъ  730 Ц  737 ©®  740 м  750 ♀♂♫♬  753 ψ  766 π  778 ÒÓÔÕÖØĜĞĠĢŌŎŐŵǾΘΟОѲẁẃẅ  785 Ĳ  802 Ω
  809 Ψ  821 Φ  823 ∏  825 Ό  833 ΜМш  834 ¼½¾⅛⅜⅝⅞  838 Ώ  844 щ  845 ωώ  853 Έ  854 Фыю  870 Ъ
  875 Ћф  885 Ђ℅  889 æǽ  904 Ж  906 Ήњ  917 ☼  927 Ύ  944 œŴẀẂẄ  969 љ  979 Ы∟  990 ▲►▼◄
  1000 ÆŒǼ—―…‰™←→↔▬  1005 Ш  1019 Щ  1021 ☺  1031 Ю  1052 ☻  1062 Њ  1094 Љ₧  1115 №
  """)

fn by_char(groups: Str) -> Map<Char, Int> {
  var widths = Map<Char, Int>()
  for group in groups.words().list().chunks(2) {
    for char in group[1].chars { widths[char] = group[0].to_int() else panic("not a width") }
  }

  widths
}

pub fn all_chars() -> List<Char> {
  List.filled_by(regular.size, at => Char(u8(at + 32))) + other_regular.keys()
}

fn advance(char: Char, is_bold: Bool) -> Int {
  // These aren't from the font. Direction codes have no width, and the rest get a generous guess.
  if char is '\u{200e}' | '\u{202a}'..='\u{202e}' { return 0 }
  if char is 'א'..='ת' | 'ء'..='ي' { return 850 }

  found = if is_bold {
    bold.get(Int(char) - 32) else other_bold.get(char)
  } else {
    regular.get(Int(char) - 32) else other_regular.get(char)
  }

  found else panic("the font has no such character")
}

// In pixels, rounded up.
pub fn width_of(text: Str, size: Int, is_bold: Bool) -> Int {
  (text.char_list().sum(char => advance(char, is_bold)) * size).ceil_div(1000)
}

// How far the letters may reach above and below their baseline.
pub fn ascent(size: Int) -> Int { (size * 905).ceil_div(1000) }
pub fn descent(size: Int) -> Int { (size * 212).ceil_div(1000) }
