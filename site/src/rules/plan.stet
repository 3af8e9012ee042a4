// A route that's being laid, with the one section that's selected.
import ./route { RailCount, Route, Section, max_sections }
import ./track { Track }

pub data Plan { route: Route, selected: Size = 0 } where selected < route.sections.size

pub fn Plan.section(self) -> Section { @route.sections[@selected] }
pub fn Plan.can_add(self) -> Bool { @route.sections.size < max_sections }
pub fn Plan.can_remove(self) -> Bool { @route.sections.size > 1 }

pub fn Plan.with_track(self, track: Track) -> Plan {
  claim result.section() == Section { ..@section(), track } and @keeps_the_rest(result)

  @with_section(Section { ..@section(), track })
}

pub fn Plan.with_rails(self, rails: RailCount) -> Plan {
  claim result.section() == Section { ..@section(), rails } and @keeps_the_rest(result)

  @with_section(Section { ..@section(), rails })
}

fn Plan.with_section(self, section: Section) -> Plan {
  var sections = @route.sections
  sections[@selected] = section
  Plan { route: Route { sections }, selected: @selected }
}

// Puts a copy of the selected section after it, and selects that.
pub fn Plan.with_copy(self) -> Plan {
  require @can_add()
  claim result.route.sections == @route.sections[..@selected + 1] + @route.sections[@selected..]
  claim result.selected == @selected + 1

  var sections = @route.sections
  sections.insert(@selected + 1, @section())
  Plan { route: Route { sections }, selected: @selected + 1 }
}

// If the selected section goes, the next one is selected, or else the last.
pub fn Plan.without(self, index: Size) -> Plan {
  require @can_remove(), index < @route.sections.size
  claim result.route.sections == @route.sections[..index] + @route.sections[index + 1..]
  claim if index != @selected { result.section() == @section() }

  var sections = @route.sections
  _ = sections.remove(index)
  selected = if index < @selected { @selected - 1 } else { min(@selected, sections.size - 1) }
  Plan { route: Route { sections }, selected }
}

// Moves one section to another place in the route. The selection stays with its section.
pub fn Plan.moved(self, from: Size, to: Size) -> Plan {
  require from < @route.sections.size, to < @route.sections.size
  claim result.route.sections[to] == @route.sections[from]
  claim result.route.sections[..to] + result.route.sections[to + 1..]
    == @route.sections[..from] + @route.sections[from + 1..]
  claim result.section() == @section() and (result.selected == to) == (@selected == from)

  var sections = @route.sections
  section = sections.remove(from)
  sections.insert(to, section)
  selected = if @selected == from {
    to
  } else {
    @selected - Int(from < @selected <= to) + Int(to <= @selected < from)
  }

  Plan { route: Route { sections }, selected }
}

// Whether nothing differs but the selected section.
spec fn Plan.keeps_the_rest(self, next: Plan) -> Bool {
  next.selected == @selected
    and next.route.sections.size == @route.sections.size
    and every index, section in @route.sections {
      index == @selected or next.route.sections[index] == section
    }
}
