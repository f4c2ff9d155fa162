// Keeps one copy of each set of sums, since a search meets the same few many times and they are
// costly to make.
import ./amount { Amount }
import ./sums { Sums }

// A position in a pool. Equal sets have equal ids.
pub type SumsId = Int

pub type Pool {
  limit: Amount,
  sets: List<Sums> = [],
  ids_by_parts: Map<List<Amount>, SumsId> = Map(),
  unions: Map<(SumsId, SumsId), SumsId> = Map(),
  inclusions: Map<(SumsId, SumsId), Bool> = Map(),
}

pub fn Pool.new(limit: Amount) -> Pool { Pool { limit } }

pub fn Pool.get(self, id: SumsId) -> read Sums { @sets[id] }

pub fn Pool.sums_of(edit self, parts: [Amount]) -> SumsId {
  var key = parts.sorted()
  key.dedup()
  if @ids_by_parts.get(key) is some(known) { return known }

  sums = Sums.of(key, @limit)
  id = @ids_by_parts.get(sums.parts) else @sets.size
  @ids_by_parts[key] = id
  @ids_by_parts[sums.parts] = id
  if id == @sets.size { @sets.push(sums) }
  id
}

// The sums of the parts of both sets.
pub fn Pool.combined(edit self, a: SumsId, b: SumsId) -> SumsId {
  if @includes(a, b) { return a }
  if @unions.get((a, b)) is some(known) { return known }
  id = @sums_of(@sets[a].parts + @sets[b].parts)
  @unions[(a, b)] = id
  id
}

pub fn Pool.includes(edit self, outer: SumsId, inner: SumsId) -> Bool {
  if @inclusions.get((outer, inner)) is some(known) { return known }
  answer = @sets[inner].parts.all(part => @sets[outer].has(part))
  @inclusions[(outer, inner)] = answer
  answer
}
