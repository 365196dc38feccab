// A study's places are edited after a volunteer was read, and a caller goes on using that
// volunteer.
import json
import random
import sim
import tasks { StopReport }
import ../speakers { Roster, Stage, Study, Volunteer }
import ./example { form_of, stay }
import ./places { Listing }

// The places in the order in which they're listed. Each is inside the nearest one before it that
// has a lower depth.
type Outline = List<Line>
data Line { name: Text, depth: Int }

fn listings_of(lines: [Line]) -> List<Listing> {
  [first, ..] = lines else return []
  inside = lines[1..].find_where(line => line.depth <= first.depth) else lines.size - 1
  listing = Listing { name: first.name, contains: listings_of(lines[1..inside + 1]) }
  [listing] + listings_of(lines[inside + 1..])
}

// Its localities and its criteria are drawn afresh each time.
fn draw_study(outline: Outline, edit rng: random.Rng) -> Study {
  localities = outline[rng.below(outline.size)..].map(line => line.name)
  Study.from_json("""
    \{"places": {json.encode_deep(listings_of(outline))},
     "localities": {json.encode(localities)},
     "childhood": \{"until_age": 12},
     "core": \{"min_childhood_months": {1 + rng.below(144)}},
     "supplementary": \{"min_childhood_months": 1}}
    """)
}

type Change = nothing | add | remove | rename | swap | nest

fn changed(take outline: Outline, change: Change, edit rng: random.Rng) -> Outline {
  at = rng.below(outline.size)
  match change {
    :nothing => {}
    :add => outline.insert(rng.below(outline.size + 1), Line { name: "new", depth: rng.below(3) })
    :remove => _ = outline.remove(at)
    :rename => outline[at].name = "new"
    :swap => outline.swap(at, rng.below(outline.size))
    :nest => outline[at].depth = rng.below(3)
  }

  outline
}

type Call = screen | judge | file | roster | time_by_place | split

fn Call.answer(self, study: Study, volunteer: Volunteer) -> Text {
  locality = study.localities[0]
  match self {
    :screen => speakers.findings_text(volunteer, speakers.screen(study, volunteer))
    :judge => "{speakers.judge(study.rules, volunteer, locality)}"
    :file => "{speakers.file(study, volunteer)}"
    :roster => {
      var roster = Roster.new(study)
      roster.add(volunteer)
      speakers.roster_text(roster)
    }
    :time_by_place => speakers.times_text(volunteer, speakers.time_by_place(study, volunteer))
    :split => "{volunteer.timeline.split(locality, Stage {})}"
  }
}

test "a call answers as if the form were read again, or is stopped if the places changed" (
  seed: Int,
) {
  var rng = random.new(seed)
  before = List.filled_by(2 + rng.below(3), at => Line { name: "p{at}", depth: rng.below(3) })
  after = changed(before, Change.all[rng.below(Change.all.size)], edit rng)
  homes = List.filled_by(2, _ => before.get(rng.below(before.size + 1))?.name else "unknown")
  form = form_of(first_home: homes[0], moves: [stay(homes[1], "age 6")])
  earlier = Volunteer.from_form(draw_study(before, edit rng), form)
  study = draw_study(after, edit rng)

  sim.allow_panics(Call.all.size)
  for call in Call.all {
    answer = tasks.isolated(() => call.answer(study, earlier)) catch StopReport { .. } {
      expect listings_of(after) != listings_of(before)
      continue
    }

    expect answer == call.answer(study, Volunteer.from_form(study, form))
  }
}
