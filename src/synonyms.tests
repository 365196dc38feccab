// A verdict goes by the languages that were meant, whichever of their names were written, and a
// name that the study doesn't list never leads to one.
import json
import random
import ./example { form_of }
import ./screening
import ./study { Study }
import ./volunteers { Volunteer }

table Tongue | names: List<Text> {
  darija     | ["Darija", "الدارجة", "Moroccan Arabic"]
  tamazight  | ["Tamazight", "Berber", "Amazigh"]
  french     | ["French", "Français"]
  spanish    | ["Spanish"]
}

// A language that was meant, and the name that was written for it.
data Mention { tongue: Tongue, name: Text }

data Class { required: List<Mention>, excluded: List<Mention> }

// Each item of `list` has some of the names of one language.
data Survey { list: List<List<Text>>, core: Class, supplementary: Class, household: List<Mention> }

fn draw_mentions(edit rng: random.Rng, most: Int) -> List<Mention> {
  List.filled_by(rng.below(most + 1), _ => {
    tongue = Tongue.all[rng.below(4)]
    Mention { tongue, name: tongue.names[rng.below(tongue.names.size)] }
  })
}

fn draw_class(edit rng: random.Rng) -> Class {
  most = rng.below(3)
  Class { required: draw_mentions(edit rng, most), excluded: draw_mentions(edit rng, most) }
}

// Most lists are whole or nearly so, or few surveys would get as far as a verdict.
fn draw_list(edit rng: random.Rng) -> List<List<Text>> {
  if rng.below(5) == 0 { return [] }

  var list = Tongue.all.map(tongue => tongue.names.filter(_ => rng.below(12) > 0))
  for edit names in list { rng.shuffle(edit names) }
  rng.shuffle(edit list)
  list.filter(names => not names.is_empty())
}

fn draw_survey(edit rng: random.Rng) -> Survey {
  Survey {
    list: draw_list(edit rng),
    core: draw_class(edit rng),
    supplementary: draw_class(edit rng),
    household: draw_mentions(edit rng, 3),
  }
}

fn Survey.lists(self, mentions: [Mention]) -> Bool {
  mentions.all(mention => @list.any(names => names.has(mention.name)))
}

fn is_meant(tongue: Tongue, mentions: [Mention]) -> Bool {
  mentions.any(mention => mention.tongue == tongue)
}

fn Class.needs_asking(self, household: [Mention]) -> Bool {
  household.is_empty() and @required.size + @excluded.size > 0
}

fn Class.admits(self, household: [Mention]) -> Bool {
  @required.all(mention => is_meant(mention.tongue, household))
    and not @excluded.any(mention => is_meant(mention.tongue, household))
}

// What should come of it, for someone who has always lived in the locality.
fn Survey.right_outcome(self) -> Str {
  for class in [@core, @supplementary] {
    if not @lists(class.required) or not @lists(class.excluded) { return "study refused" }
    if class.required.any(mention => is_meant(mention.tongue, class.excluded)) {
      return "study refused"
    }
  }

  if not @list.is_empty() and not @lists(@household) { return "account refused" }
  if @core.needs_asking(@household) { return "follow up" }
  if @core.admits(@household) { return "core" }
  if @supplementary.admits(@household) { "supplementary" } else { "not_eligible" }
}

fn Class.json_text(self) -> Text {
  "\{\"min_childhood_months\": 1, "
    + "\"required_languages\": {json.encode(@required.map(mention => mention.name))}, "
    + "\"excluded_languages\": {json.encode(@excluded.map(mention => mention.name))}}"
}

fn Survey.outcome(self) -> Text {
  entries = @list.map(names => {
    "\{\"name\": {json.quote(names[0])}, \"also\": {json.encode(copy names[1..])}}"
  })

  list = if entries.is_empty() { "" } else { "\"languages\": [{entries.join(", ")}]," }
  study = Study.from_json("""
    \{"places": [\{"name": "Fès"}], "localities": ["Fès"], "childhood": \{"until_age": 12}, {list}
     "core": {@core.json_text()}, "supplementary": {@supplementary.json_text()}}
    """) catch _ {
    return "study refused"
  }

  form = form_of(languages: @household.map(mention => mention.name))
  volunteer = Volunteer.from_form(study, form) catch _ { return "account refused" }

  verdict = screening.judge(study.rules, volunteer, study.localities[0])
  if verdict is :follow_up(_, :languages) { "follow up" } else { "{verdict}" }
}

test "a verdict goes by the languages that were meant, and only listed names get one" (seed: Int) {
  var rng = random.new(seed)
  for _ in 0..10 {
    survey = draw_survey(edit rng)
    expect survey.outcome() == survey.right_outcome()
  }
}
