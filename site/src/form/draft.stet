// What has been typed in the form for a defect, and what can be made of it.
import unicode
import ../rules/defect { Along, Defect, Estimate, Height, Part, Remedy, Title, Urgency, Worsening }
import ../sums { read_pounds }

// Everything about a defect but its number. `wanted` is what a refusal says.
pub table Field | label: Str  | wanted: Str {
  title         | "Title"     | "Give it a title of 1 to 80 characters."
  remedy        | "Remedy"    | "A remedy can have up to 200 characters."
  part          | "Part"      | "Choose the part that it's in."
  from          | "From"      | "Give whole meters from 0 to 119."
  to            | "To"        | "Give whole meters up to 120, and more than From."
  height        | "Height"    | "Give whole meters from 0 to 64."
  urgency       | "Urgency"   | "Choose how urgent it is."
  worsening     | "Worsening" | "Choose how fast it's worsening."
  estimate      | "Estimate"  | "An estimate has to be whole pounds from £0 to £9,999,999."
}

// `original` is the defect that's being amended, if one is. A field shows its value until that
// field is typed in, so saving doesn't take back what another tab has changed in the rest.
pub data Draft { original: Defect? = none, typed: Map<Field, Text> = Map() }

pub fn Draft.text(self, field: Field) -> Text {
  if @typed.get(field) is some(text) { return text }
  defect = @original else return ""
  match field {
    :title => defect.title
    :remedy => defect.remedy
    :part => defect.part.name
    :from => "{defect.from}"
    :to => "{defect.to}"
    :height => "{defect.height}"
    :urgency => defect.urgency.name
    :worsening => defect.worsening.name
    :estimate => defect.estimate.with_commas()
  }
}

// It's none if any field is refused.
pub fn Draft.defect(self, number: Int) -> Defect? {
  (from, to) = try @span()
  Defect {
    number,
    part: try @part(),
    title: try @title(),
    remedy: try @remedy(),
    from,
    to,
    height: try @height(),
    urgency: try @urgency(),
    worsening: try @worsening(),
    estimate: try @estimate(),
  }
}

pub fn Draft.refuses(self, field: Field) -> Bool {
  match field {
    :title => @title() is none
    :remedy => @remedy() is none
    :part => @part() is none
    :from => @along(:from) is none | some(120)
    :to => @along(:to) is none or (@along(:from) is not none and @span() is none)
    :height => @height() is none
    :urgency => @urgency() is none
    :worsening => @worsening() is none
    :estimate => @estimate() is none
  }
}

// A defect to draw, as soon as there's a place for it. It's never saved.
pub fn Draft.sketch(self) -> Defect? {
  (from, to) = try @span()
  Defect {
    number: 0,
    part: :nave,
    title: "Sketch",
    remedy: "",
    from,
    to,
    height: try @height(),
    urgency: @urgency() else :necessary,
    worsening: @worsening() else :stable,
    estimate: 0,
  }
}

fn Draft.title(self) -> Title? { Title.of(unicode.trim(@text(:title))) }

fn Draft.remedy(self) -> Remedy? { Remedy.of(unicode.trim(@text(:remedy))) }

fn Draft.part(self) -> Part? { Part.from_name(@text(:part)) }

fn Draft.span(self) -> (Along, Along)? {
  (from, to) = (try @along(:from), try @along(:to))
  if from < to { (from, to) } else { none }
}

fn Draft.along(self, field: Field) -> Along? { Along.of(try @text(field).trim().to_int()) }

fn Draft.height(self) -> Height? { Height.of(try @text(:height).trim().to_int()) }

fn Draft.urgency(self) -> Urgency? { Urgency.from_name(@text(:urgency)) }

fn Draft.worsening(self) -> Worsening? { Worsening.from_name(@text(:worsening)) }

fn Draft.estimate(self) -> Estimate? { Estimate.of(try read_pounds(@text(:estimate))) }
