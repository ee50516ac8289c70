// A draft, as a list of numbered clauses whose words have been read.
import parallel
import ./align { Word }
import ./compounds { Compound }
import ./numbering { ClauseNumber }
import ./outline { Clause, Outline }
import ./prose { Prose }
import ./scanning { Scan }
import ./vocabulary { Vocabulary }

// The clauses' numbers all differ. `by_number` has their positions, sorted by those numbers.
pub type Draft { pub readonly clauses: List<Clause>, by_number: List<Int>, sections: List<Section> }

// A clause with its subclauses at any depth, which are those after it and before `end`.
data Section { parent: Int?, end: Int }

fn Draft.new(take clauses: List<Clause>) -> Draft {
  var by_number = List.filled_by(clauses.size, position => position)
  by_number.sort_with((a, b) => clauses[a].number < clauses[b].number)
  sections = find_sections(clauses)
  Draft { clauses, by_number, sections }
}

fn find_sections(clauses: [Clause]) -> List<Section> {
  var sections = List.filled(clauses.size, Section { parent: none, end: clauses.size })
  for position in 1..clauses.size {
    var open: Int? = position - 1
    while open is some(above) and not clauses[above].number.contains(clauses[position].number) {
      sections[above].end = position
      open = sections[above].parent
    }

    sections[position].parent = open
  }

  sections
}

// Reads each draft in `parts` parts at once. Every part has a vocabulary of its own until they're
// all done, and merging those takes time, so more parts than cores only make it slower.
pub fn read_both(
  take before: Outline,
  take after: Outline,
  parts: Size,
) -> (Draft, Draft, Vocabulary) {
  require parts > 0

  var old_clauses = before.into_clauses(), new_clauses = after.into_clauses()
  var (old_vocabularies, new_vocabularies) = parallel.both_complete(
    () => read_parts(edit old_clauses, parts),
    () => read_parts(edit new_clauses, parts),
  )

  // The first part keeps its numbers.
  var vocabulary = old_vocabularies.remove(0), old_numbers = [List<Word>()].list()
  for other in take old_vocabularies { old_numbers.push(vocabulary.absorb(other)) }
  var new_numbers = List<List<Word>>()
  for other in take new_vocabularies { new_numbers.push(vocabulary.absorb(other)) }

  renumber(edit old_clauses, old_numbers)
  renumber(edit new_clauses, new_numbers)
  (Draft.new(old_clauses), Draft.new(new_clauses), vocabulary)
}

fn part_size(clause_count: Size, parts: Size) -> Size { clause_count / parts + 1 }

fn read_parts(edit clauses: [Clause], parts: Size) -> List<Vocabulary> {
  bounds =
    List.filled_by(parts + 1, part => min(part * part_size(clauses.size, parts), clauses.size))
  parallel.map_parts(edit clauses, bounds, (_, edit part) => {
    var vocabulary = Vocabulary.new(), scan = Scan.new()
    for edit clause in part { clause.prose.read(edit vocabulary, edit scan) }
    vocabulary
  })
}

// `numbers` has a list for each part, which is empty if that has nothing to change.
fn renumber(edit clauses: [Clause], numbers: [List<Word>]) {
  size = part_size(clauses.size, numbers.size)
  clauses.parallel_each((at, edit clause) => {
    if not numbers[at / size].is_empty() { clause.prose.renumber(numbers[at / size]) }
  })
}

pub fn Draft.cut_into_parts(edit self, is_chosen: fn(Prose, Compound) -> Bool) {
  for edit clause in @clauses { clause.prose.cut_into_parts(is_chosen) }
}

// Returns the position of the clause that a person has cited.
pub fn Draft.find(self, citation: Str) -> Int? {
  claim if result is some(position) {
    @clauses.get(position)?.number == ClauseNumber.from_citation(citation)
      and 0 <= position < @clauses.size
  }

  number = try ClauseNumber.from_citation(citation)
  position = try @by_number.get(@by_number.partition_point(at => @clauses[at].number < number))
  if @clauses.get(position)?.number == number { position } else { none }
}

// Returns the positions of the clause or the list of clauses that a person has cited, each once and
// in the order cited. There are none if any item isn't a clause of this draft.
pub fn Draft.find_all(self, citation: Str) -> List<Int> {
  claim result.all_distinct(position => position)

  // A citation of one clause is never read as a list.
  claim if @find(citation) is some(position) { result == [position] }

  // A list names just the clauses that its items would name alone, or none if any item is unknown.
  claim if @find(citation) is none {
    if numbering.list_items(citation) is some(items)
        and every item in items { @find(item) is not none } {
      (every item in items {
        any position in result { @find(item) == position }
      })
        and every position in result {
          any item in items { @find(item) == position }
        }
    } else {
      result.is_empty()
    }
  }

  if @find(citation) is some(position) { return [position] }
  items = numbering.list_items(citation) else return []
  found = items.filter_map(item => @find(item))
  if found.size == items.size { distinct(found) } else { [] }
}

// Leaves out each position that has come up before.
pub fn distinct(positions: [Int]) -> List<Int> {
  claim result.all_distinct(position => position)
  claim every position: Int { result.has(position) == positions.has(position) }

  Set.of(positions).keys()
}

pub fn Draft.parent(self, position: Int) -> Int? { @sections[position].parent }

// Whether the clause at `position` is the one at `section`, or a subclause of it at any depth.
pub fn Draft.holds(self, section: Int, position: Int) -> Bool {
  @sections.get(section) is some(found) and section <= position < found.end
}

// Returns a clause's direct subclauses, in order.
pub fn Draft.subclauses(self, position: Int) -> List<Int> {
  claim every below in result { position < below < @sections.size }

  var found = List<Int>()
  for below in position + 1..@sections[position].end {
    if @parent(below) == position { found.push(below) }
  }

  found
}

// Whether a clause is just the title of its subclauses.
pub fn Draft.is_title_only(self, position: Int) -> Bool {
  wording = @clauses[position].prose
  wording.title() == wording.whole() and @holds(position, position + 1)
}

pub fn Draft.skips_to(self, position: Int) -> Bool {
  position > 0 and @clauses[position].number.skips_from(@clauses[position - 1].number)
}

pub fn Draft.number(self, position: Int) -> Text { "{@clauses[position].number}" }

pub fn Draft.numbers(self, positions: [Int]) -> Text {
  positions.map(position => @number(position)).join(", ")
}
