// What the checker looks for in an article: the names by their keys, and the paper's words.
import unicode
import ../share/entries { Entry }
import ../share/forms { Rulebook }
import ../share/spelling { before_ending, search_key, without_punctuation_around }
import ./keys { forms_sought, keys_of_every_form, plain_and_punctuated_keys }
import ./other_names { other_forms, OtherForm }
import ./places { Listed }
import ./tokens { tokens_of }

// The two kinds of name are looked for apart, so that other names can't alter how a listed one is
// read.
pub type Kind = listed | other

// A listed place, and the forms of its other names.
pub data Sought { listed: Listed, other_forms: List<OtherForm> }

// A place that has a key, by its position in the list. `other` is there if the key is an other
// name's, and is that form's position among the place's `other_forms`.
data Bearer { position: Int, other: Size? = none }

// The names of one kind. Each key's bearers are in the order of the list.
data Names { by_key: Map<Text, List<Bearer>>, longest_key: Int }

// Every known word, whichever place it's known for. `first_words` has the key of each lead's first
// word, and `tokens` those of all its words. The sizes say when to stop looking.
pub data Leads {
  texts: Set<Text>,
  first_words: Set<Text>,
  tokens: Set<Text>,
  most_bytes: Int,
  most_tokens: Int,
}

// `places` is in the list's order. Each is Frozen, so that it isn't copied for each time that it's
// named, and so that its forms don't count toward a request's memory limit. A Frozen is slow to
// make in a request, and every check builds an Index, so a place's forms all share that one.
pub type Index {
  pub readonly list: [Listed],
  pub readonly rulebook: read Rulebook,
  pub readonly leads: Leads,
  places: List<Frozen<Sought>>,
  listed: Names,
  others: Names,
}
  claim are_listed_names_of(@listed.by_key, @list, @rulebook)
  claim are_other_names_of(@others.by_key, @places)
  claim are_places_of(@places, @list, @rulebook)

// The key is one of the place's own forms, or of the other name that it's said to be.
pub spec fn is_key_for(key: Str, entry: Entry, other: OtherForm?, rulebook: Rulebook) -> Bool {
  match other {
    none => keys_of_every_form(entry, rulebook).has(key)
    some(form) =>
      other_forms(entry, rulebook).has(form) and plain_and_punctuated_keys(form.text).has(key)
  }
}

spec fn are_places_of(places: [Frozen<Sought>], list: [Listed], rulebook: Rulebook) -> Bool {
  places.size == list.size and every i, listed in list {
    places[i].listed == listed and places[i].other_forms == other_forms(listed.entry, rulebook)
  }
}

spec fn are_listed_names_of(
  by_key: Map<Text, List<Bearer>>,
  list: [Listed],
  rulebook: Rulebook,
) -> Bool {
  every key, bearers in by_key {
    bearers.all(it => {
      0 <= it.position < list.size
        and it.other is none
        and is_key_for(key, list[it.position].entry, none, rulebook)
    })
  }
}

spec fn are_other_names_of(by_key: Map<Text, List<Bearer>>, places: [Frozen<Sought>]) -> Bool {
  every key, bearers in by_key {
    bearers.all(it => {
      0 <= it.position < places.size
        and it.other is some(at)
        and places[it.position].other_forms.get(at) is some(form)
        and plain_and_punctuated_keys(form.text).has(key)
    })
  }
}

pub fn index_of(list: [Listed], rulebook: Rulebook) -> Index {
  claim identical(result.list, list) and identical(result.rulebook, rulebook)

  places = list.map(listed => {
    Frozen.of(Sought { listed, other_forms: other_forms(listed.entry, rulebook) })
  })

  Index {
    list,
    rulebook,
    leads: leads_known(list, rulebook),
    listed: names_of(listed_by_key(list, rulebook)),
    others: names_of(others_by_key(places)),
    places,
  }
}

fn names_of(take by_key: Map<Text, List<Bearer>>) -> Names {
  Names { longest_key: by_key.map((key, _) => key.size).max() else 0, by_key }
}

fn listed_by_key(list: [Listed], rulebook: Rulebook) -> Map<Text, List<Bearer>> {
  claim are_listed_names_of(result, list, rulebook)

  var by_key = Map<Text, List<Bearer>>()
  for position, listed in list {
    for key in keys_of_every_form(listed.entry, rulebook) {
      edit bearers = by_key.get_or_insert(key, [])
      if bearers.last()?.position != position { bearers.push(Bearer { position }) }
    }
  }

  by_key
}

fn others_by_key(places: [Frozen<Sought>]) -> Map<Text, List<Bearer>> {
  claim are_other_names_of(result, places)

  var by_key = Map<Text, List<Bearer>>()
  for position, place in places {
    for other, form in place.other_forms {
      for key in plain_and_punctuated_keys(form.text) {
        by_key.get_or_insert(key, []).push(Bearer { position, other })
      }
    }
  }

  by_key
}

fn leads_known(list: [Listed], rulebook: Rulebook) -> Leads {
  var leads = rulebook.triggers.flat_map(it => it.leads())
  for listed in list {
    for it in listed.entry.word_exceptions { leads.append(it.leads()) }
  }

  texts = Set.of(leads)
  token_keys =
    texts.keys().map(lead => tokens_of(lead).map(it => search_key(lead[it.start..it.end])))
  Leads {
    texts,
    first_words: Set.of(leads.map(lead => search_key(lead.cut(' ').0))),
    tokens: Set.of(token_keys.flat_map(keys => keys)),
    most_bytes: leads.map(lead => lead.size).max() else 0,
    most_tokens: token_keys.map(keys => keys.size).max() else 0,
  }
}

fn Index.names(self, kind: Kind) -> read Names {
  if kind is :listed { @listed } else { @others }
}

pub fn Index.longest_key(self, kind: Kind) -> Int { @names(kind).longest_key }

// Each place that has this key, and the first of its other names that does, if that's the kind.
pub fn Index.places_with(self, kind: Kind, key: Str) -> List<(Frozen<Sought>, OtherForm?)> {
  claim result.all(((place, other)) => {
    @list.has(place.listed) and is_key_for(key, place.listed.entry, other, @rulebook)
  })

  bearers = @names(kind).by_key.get(key) else return []
  first_for_each_place(bearers).map(it => (@places[it.position], @other_form(it)))
}

fn Index.other_form(self, bearer: Bearer) -> read OtherForm? {
  @places[bearer.position].other_forms[try bearer.other]
}

fn first_for_each_place(bearers: [Bearer]) -> List<Bearer> {
  claim result.all(it => bearers.has(it))

  var firsts = List<Bearer>()
  for it in bearers {
    if firsts.last()?.position != it.position { firsts.push(it) }
  }

  firsts
}

// Whether the text with this key and this last word is a name. Spaces and apostrophes are ignored,
// but "Môn a" isn't Mona, nor is "Cae'r" Caer: an ending or one of the paper's words is only part
// of a name that's listed with it apart.
pub fn Index.is_name(self, kind: Kind, key: Str, last_word: Str) -> Bool {
  bearers = @names(kind).by_key.get(key) else return false
  if before_ending(last_word) is none and not @leads.first_words.has(search_key(last_word)) {
    return true
  }

  last = last_part(last_word)
  bearers.any(it => match @other_form(it) {
    some(form) => last_part(form.text) == last
    none => forms_sought(@list[it.position].entry, @rulebook).any(form => last_part(form) == last)
  })
}

// The key of what follows the last space, hyphen or apostrophe that's inside the text.
fn last_part(text: Str) -> Text {
  search_key(unicode.split_suffix_where(without_punctuation_around(text), unicode.is_word_char).1)
}
