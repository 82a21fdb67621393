fn other_names_of(english: Label) -> List<Text> {
  entry = Entry { spelling: "Y Waun", english, avoided: ["Y Waen"] }
  entry.other_names().map(it => "{it.text} ({it.kind.name})")
}

expect other_names_of("Chirk") == ["Y Waen (avoided)", "Chirk (english)"]
expect other_names_of(each("", "?", "Waun", "YR WÂUN", "Wa-en")) == ["Y Waen (avoided)"]
