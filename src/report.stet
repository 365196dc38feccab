// Writes results for people to read.
import printf
import unicode
import ./dates { Range }
import ./names
import ./roster { Member, Roster, Section }
import ./screening { Finding, TimeSpent, Verdict }
import ./volunteers { Volunteer }

// A heading, a line for each finding, and then each of their questions once.
pub fn findings_text(volunteer: Volunteer, findings: [Finding]) -> Text {
  var lines: List<Text> = [heading(volunteer)], questions = Set<Text>()
  for finding in findings {
    childhood = months_text(finding.residence.childhood)
    away = months_text(finding.residence.away)
    figures = "childhood months: {childhood}; months away since: {away}"
    lines.push("  {finding.locality.name}: {verdict_text(finding.verdict)} ({figures})")
    if finding.verdict is :follow_up(_, question) {
      questions.add(question.wording(volunteer.timeline))
    }
  }

  if findings.is_empty() {
    lines.push("  not eligible: no childhood in any of the localities")
  }

  for question in questions { lines.push("  Ask: {question}") }

  join_lines(lines)
}

// A heading, and a line for each place.
pub fn times_text(volunteer: Volunteer, times: [TimeSpent]) -> Text {
  var lines: List<Text> = [heading(volunteer)]
  for time in times {
    childhood = months_text(time.childhood)
    lifetime = months_text(time.lifetime)
    lines.push("  {time.place.name} (childhood months: {childhood}; months in all: {lifetime})")
  }

  join_lines(lines)
}

// A heading for each locality and two for everyone else, even if nobody is under them.
pub fn roster_text(roster: Roster) -> Text {
  var lines = List<Text>()
  for Section { locality, core, supplementary } in roster.sections {
    lines.push("{locality.name} ({core.size} core, {supplementary.size} supplementary)")
    add_members(edit lines, core, ": {verdict_text(:core)}")
    add_members(edit lines, supplementary, ": {verdict_text(:supplementary)}")
  }

  lines.push("To follow up ({roster.to_follow_up.size})")
  add_members(edit lines, roster.to_follow_up)
  lines.push("Not eligible ({roster.not_eligible.size})")
  add_members(edit lines, roster.not_eligible)

  join_lines(lines)
}

fn add_members(edit lines: List<Text>, members: [Member], after_id: Str = "") {
  for member in members {
    lines.push("  {id_text(member.id)}{after_id}")
    for question in member.questions { lines.push("    Ask: {question}") }
  }
}

// A line break in a name mustn't pass for a line of the report.
fn join_lines(lines: [Text]) -> Text {
  lines.map(line => "{printf.replace_control_chars(line)}\n").join("")
}

fn heading(volunteer: Volunteer) -> Text {
  id = id_text(volunteer.id)
  if volunteer.languages.is_empty() { return id }

  "{id} ({names.without_direction_marks(volunteer.languages.join(", "))})"
}

// A line's indent says what kind of line it is, so an id mustn't bring an indent with it.
fn id_text(id: Str) -> Text {
  trimmed = unicode.trim_where(id, char => char.is_space() or unicode.is_default_ignorable(char))
  names.without_direction_marks(trimmed)
}

table verdict_text(verdict: Verdict) -> Str {
  :core                                 => "core speaker"
  :supplementary                        => "supplementary speaker"
  :follow_up(:core_or_supplementary, _) => "follow up, core or supplementary"
  :follow_up(:core_or_less, _)          => "follow up, may be core"
  :follow_up(:supplementary_or_not, _)  => "follow up, supplementary at best"
  :not_eligible                         => "not eligible"
}

fn months_text(months: Range) -> Text {
  if months.is_exact() { "{months.low}" } else { "{months.low} to {months.high}" }
}
