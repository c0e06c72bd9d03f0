test script_of {
  "ابن سينا"            => :arabic
  "«الأيام» (The Days)" => :arabic
  "1001 ليلة"           => :arabic
  "١٩١٩"                => :arabic
  "ـات"                 => :arabic
  "Ibn Sina (ابن سينا)" => :english
  "ʿAbduh"              => :english
  "1919"                => :english
  "Γαληνός"             => :english
  ""                    => :english
}
