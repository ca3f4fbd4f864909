// A slow, plain database that's written from README.md, and shares no code with the real one.
// Its record types are T0 and up, each with numbers N and M and a text T. Its chain types are C0
// and up. A chain is a list of record numbers, and a gap is a range of that list.

pub const user_count = 3

pub table Field | word: Str {
  n             | "N"
  t             | "T"
  m             | "M"
}

// These are in the order of their bytes, and the model holds a text as its position here.
pub const texts: List<Text> = ["", " ", "10", "9", "B", "a", "a\"\"b", "ab", "é"]

pub fn literal(field: Field, value: Int) -> Text {
  if field is not :t { "{value}" } else { "\"{texts[value]}\"" }
}

pub type Values = List<(Field, Int)>
pub data Kind { key: Field? }

// Each field has a sign, which is 1 for ascending, and -1 for descending.
pub type Key = List<(Int, Field)>

// `duplicates` is the clause as it was written, if there was one.
pub type Order = first | last | next | prior | sorted(Key, duplicates: Text)
pub data Rules { owner: Int, member: Int, is_mandatory: Bool, is_automatic: Bool, order: Order }

pub fn Rules.key(self) -> Key {
  if @order is :sorted(key, _) { key } else { [] }
}

pub type Step =
  | define_record(Kind)
  | define_chain(Rules)
  | store(kind: Int, Values)
  | modify(kind: Int, Values)
  | erase(kind: Int, reach: Text)
  | clear(kind: Int)
  | get
  | find_key(kind: Int, Field, Int)
  | find_in_type(word: Text, kind: Int)
  | find_in_chain(word: Text, chain: Int)
  | search(word: Text, chain: Int, clause: Text, Values)
  | link(verb: Text, chain: Int)

data Refused { code: Text }

data Record { kind: Int, values: [Int; 3] = [0, 0, 0], is_erased: Bool = false }
type Spot = at_owner | on(Int) | gap(Hole)

// The members at `from..to` have joined in the gap. `rank` is that of the one that left it.
data Hole { from: Int, to: Int, rank: (List<Int>, Int) }
data Seat { owner: Int, spot: Spot }
data User { current: Int? = none, types: Map<Int, Int> = Map(), chains: Map<Int, Seat> = Map() }

// A record's number is one more than its position in `records`.
pub type Model {
  pub readonly kinds: List<Kind> = [],
  pub readonly rules: List<Rules> = [],
  records: List<Record> = [],
  lists: Map<(Int, Int), List<Int>> = Map(),  // By chain type and owner.
  joins: List<(Int, Int)> = [],  // Each chain type and member, in the order that they joined.
  users: List<User> = List.filled(user_count, User {}),
}

pub fn Model.new() -> Model { Model {} }

fn refused(code: Str) -> Refused { Refused { code } }

// Returns the reply, without a refusal's message.
pub fn Model.run(edit self, user: Int, step: Step) -> Text {
  var draft = copy self
  reply = draft.attempt(user, step) catch refusal { return "ERR {refusal.code}" }
  if draft.has_forbidden_duplicates() { return "ERR duplicate" }
  self = draft
  reply
}

fn Model.attempt(edit self, user: Int, step: Step) -> Text {
  match step {
    :define_record(kind) => {
      @kinds.push(kind)
      "OK"
    }
    :define_chain(rules) => {
      if rules.owner == rules.member { fail refused("same_type") }
      has_orphans = rules.is_mandatory and rules.is_automatic and not @ids(rules.member).is_empty()
      if has_orphans { fail refused("mandatory") }
      @rules.push(rules)
      "OK"
    }
    :store(kind, values) => {
      id = @records.size + 1
      @records.push(Record { kind })
      @assign(id, values)
      for chain, rules in copy @rules {
        if rules.member == kind and rules.is_automatic { @join(user, chain, id) }
      }

      @check_key(id)
      @visit(user, id)
      "OK {@name(id)}"
    }
    :modify(kind, values) => {
      id = @current_as(user, kind)
      before = copy self
      for chain, rules in before.rules {
        changed = values.filter(((field, to)) => to != @value(id, field)).map(each => each.0)
        if rules.key().any(((_, by)) => changed.has(by)) { @leave(chain, id) }
      }

      @assign(id, values)
      @check_key(id)
      for chain in 0..@rules.size {
        if before.owner(chain, id) is some(owner) and @owner(chain, id) is none {
          @insert(chain, Seat { owner, spot: :at_owner }, id)
          @keep_seats_if_unmoved(before, chain, owner)
        }
      }

      @visit(user, id)
      "OK"
    }
    :erase(kind, reach) => "OK {@erase(@current_as(user, kind), reach)}"
    :clear(kind) => "OK {@clear(kind)}"
    :get => @shown(@live(@users[user].current))
    :find_key(kind, by, wanted) => {
      if @kinds[kind].key is none { fail refused("no_key") }
      id = @ids(kind).first_where(id => @value(id, by) == wanted) else fail refused("not_found")
      @found(user, id)
    }
    :find_in_type(word, kind) => @found(user, @in_type(user, word, kind))
    :find_in_chain(word, chain) => @found(user, @in_chain(user, word, chain))
    :search(word, chain, clause, values) => @found(user, @search(user, word, chain, clause, values))
    :link(verb, chain) => {
      @link(user, verb, chain)
      "OK"
    }
  }
}

pub fn Model.forget_user(edit self, user: Int) { @users[user] = User {} }

// The reply to POSITIONS.
pub fn Model.positions(self, user: Int) -> Text {
  @listing(user).map(((label, position)) => "AT {label} {position}\n").join("") + "OK"
}

// Each position that's set, after its label.
pub type Listing = List<(Text, Text)>

pub fn Model.listing(self, user: Int) -> Listing {
  var all: Listing = []
  if @users[user].current is some(id) { all.push(("SESSION", @name(id))) }
  for kind in 0..@kinds.size {
    if @users[user].types.get(kind) is some(id) { all.push(("RECORD T{kind}", @name(id))) }
  }

  for chain in 0..@rules.size {
    seat = @users[user].chains.get(chain) else continue
    spot: Text = match seat.spot {
      :at_owner => ""
      :on(id) => "/{@name(id)}"
      :gap(hole) if hole.from == 0 => "/GAP"
      :gap(hole) => "/{@name(@list(chain, seat.owner)[hole.from - 1])}/GAP"
    }

    all.push(("CHAIN C{chain}", "{@name(seat.owner)}{spot}"))
  }

  all
}

pub fn Model.name(self, id: Int) -> Text {
  "T{@records[id - 1].kind}#{id}{if @records[id - 1].is_erased { "/ERASED" } else { "" }}"
}

pub fn Model.ids(self, kind: Int) -> List<Int> {
  List
    .filled_by(@records.size, i => i + 1)
    .filter(id => @records[id - 1].kind == kind and not @records[id - 1].is_erased)
}

pub fn Model.list(self, chain: Int, owner: Int) -> List<Int> { @lists.get((chain, owner)) else [] }

fn Model.owner(self, chain: Int, id: Int) -> Int? {
  @lists.keys().first_where(key => key.0 == chain and @lists[key].has(id))?.1
}

pub fn Model.current(self, user: Int) -> Int? { @users[user].current }

pub fn Model.kind_of(self, id: Int) -> Int { @records[id - 1].kind }

pub fn Model.value(self, id: Int, field: Field) -> Int { @records[id - 1].values[Int(field)] }

fn Model.assign(edit self, id: Int, values: Values) {
  for (field, to) in values { @records[id - 1].values[Int(field)] = to }
}

fn Model.check_key(self, id: Int) {
  key = @kinds[@kind_of(id)].key else return
  same = @ids(@kind_of(id)).filter(other => @value(other, key) == @value(id, key))
  if same.size > 1 { fail refused("duplicate") }
}

fn Model.has_forbidden_duplicates(self) -> Bool {
  @lists.any(
    ((chain, _), list) => @rules[chain].order is :sorted(_, "DUPLICATES NOT ALLOWED")
      and Set.of(list.map(id => @sort_key(chain, id))).size < list.size
  )
}

// ## Finding

fn Model.live(self, position: Int?) -> Int {
  id = position else fail refused("no_position")
  if @records[id - 1].is_erased { fail refused("erased") }
  id
}

fn Model.current_as(self, user: Int, kind: Int) -> Int {
  id = @live(@users[user].current)
  if @records[id - 1].kind != kind { fail refused("wrong_type") }
  id
}

fn Model.seat(self, user: Int, chain: Int) -> Seat {
  @users[user].chains.get(chain) else fail refused("no_position")
}

fn Model.visit(edit self, user: Int, id: Int) {
  kind = @records[id - 1].kind
  @users[user].current = id
  @users[user].types[kind] = id
  for chain, rules in copy @rules {
    if rules.owner == kind {
      @users[user].chains[chain] = Seat { owner: id, spot: :at_owner }
    }

    if @owner(chain, id) is some(owner) {
      @users[user].chains[chain] = Seat { owner, spot: :on(id) }
    }
  }
}

fn Model.found(edit self, user: Int, id: Int) -> Text {
  @visit(user, id)
  @shown(id)
}

fn Model.shown(self, id: Int) -> Text {
  "OK {@name(id)} N={@value(id, :n)} T={literal(:t, @value(id, :t))} M={@value(id, :m)}"
}

fn Model.in_type(self, user: Int, word: Str, kind: Int) -> Int {
  ids = @ids(kind)
  if word == "FIRST" { return ids.first() else fail refused("end") }
  if word == "LAST" { return ids.last() else fail refused("end") }
  from = @users[user].types.get(kind) else fail refused("no_position")
  match word {
    "NEXT" => ids.first_where(id => id > from) else fail refused("end")
    "PRIOR" => ids.last_where(id => id < from) else fail refused("end")
    else => @live(from)
  }
}

// Where in the list PRIOR and NEXT lead to.
fn neighbors(list: [Int], spot: Spot) -> (Int, Int) {
  match spot {
    :at_owner => (list.size - 1, 0)
    :gap(hole) => (hole.from - 1, hole.to)
    :on(id) => {
      at = list.find(id) else panic("a seat is on a member")
      (at - 1, at + 1)
    }
  }
}

fn Model.in_chain(self, user: Int, word: Str, chain: Int) -> Int {
  seat = @seat(user, chain)
  list = @list(chain, seat.owner)
  (prior, next) = neighbors(list, seat.spot)
  match (word, seat.spot) {
    ("FIRST", _) => list.first() else fail refused("end")
    ("LAST", _) => list.last() else fail refused("end")
    ("NEXT", :gap(hole)) if next == list.size =>
      list.first_where(id => @is_past(chain, list, id, hole)) else fail refused("end")
    ("NEXT", _) => list.get(next) else fail refused("end")
    ("PRIOR", _) => list.get(prior) else fail refused("end")
    ("CURRENT", :gap(_)) => fail refused("erased")
    ("CURRENT", :on(id)) => id
    else => seat.owner
  }
}

// Takes plain steps on a copy, and compares each member that they reach.
fn Model.search(self, user: Int, word: Str, chain: Int, clause: Str, values: Values) -> Int {
  key = @rules[chain].key().first_items(values.size)
  is_key = key.map(each => each.1) == values.map(each => each.0)
  if clause == "FROM" and not is_key { fail refused("no_key") }
  _ = @seat(user, chain)
  onward = if word is "FIRST" | "NEXT" { "NEXT" } else { "PRIOR" }
  var walker = copy self, step = word
  loop {
    id = walker.in_chain(user, step, chain) catch _ { fail refused("not_found") }
    qualifies = if clause == "USING" {
      values.all(((field, wanted)) => @value(id, field) == wanted)
    } else {
      own = copy @sort_key(chain, id)[..key.size]
      given = List.filled_by(key.size, i => key[i].0 * values[i].1)
      if onward == "NEXT" { own >= given } else { own <= given }
    }

    if qualifies { return id }
    walker.visit(user, id)
    step = onward
  }
}

fn Model.sort_key(self, chain: Int, id: Int) -> List<Int> {
  @rules[chain].key().map(((sign, by)) => sign * @value(id, by))
}

// What a sorted chain is in the order of: the key, and then when each member last joined.
fn Model.rank(self, chain: Int, id: Int) -> (List<Int>, Int) {
  turn = @joins.find_last_where(join => join == (chain, id)) else panic("a member has joined")
  (
    @sort_key(chain, id),
    if @rules[chain].order is :sorted(_, "DUPLICATES FIRST") { -turn } else { turn },
  )
}

// Whether a member is past a gap that nothing followed.
fn Model.is_past(self, chain: Int, list: [Int], id: Int, hole: Hole) -> Bool {
  list[hole.from..].has(id) and match @rules[chain].order {
    :first => false
    :sorted(_, _) => @rank(chain, id) > hole.rank
    else => true
  }
}

// ## Changing

fn Model.join(edit self, user: Int, chain: Int, id: Int) { @insert(chain, @seat(user, chain), id) }

fn Model.insert(edit self, chain: Int, seat: Seat, id: Int) {
  list = @list(chain, seat.owner)
  @joins.push((chain, id))
  at = match @rules[chain].order {
    :first => 0
    :last => list.size
    :next => if seat.spot is :gap(hole) { hole.from } else { neighbors(list, seat.spot).1 }
    :prior => neighbors(list, seat.spot).0 + 1
    :sorted(_, _) => list.count(other => @rank(chain, other) < @rank(chain, id))
  }

  @lists.get_or_insert((chain, seat.owner), []).insert(at, id)
  for edit user in @users {
    edit other = user.chains.get(chain) else continue
    if other.owner == seat.owner and edit other.spot is :gap(hole) {
      if at < hole.from { hole.from += 1 }
      if at <= hole.to { hole.to += 1 }
    }
  }
}

fn Model.leave(edit self, chain: Int, id: Int) {
  owner = @owner(chain, id) else return
  at = @list(chain, owner).find(id) else panic("its owner lists it")
  _ = @lists[(chain, owner)].remove(at)
  left = Hole { from: at, to: at, rank: @rank(chain, id) }
  for edit user in @users {
    edit seat = user.chains.get(chain) else continue
    if seat.owner == owner and edit seat.spot is :gap(hole) {
      if at < hole.from { hole.from -= 1 }
      if at < hole.to { hole.to -= 1 }
    }

    if seat.spot == :on(id) { seat.spot = :gap(left) }
  }
}

// A member that has left and come back to the same place disturbs nobody.
fn Model.keep_seats_if_unmoved(edit self, before: Model, chain: Int, owner: Int) {
  if @list(chain, owner) != before.list(chain, owner) { return }
  for i, user in before.users {
    if user.chains.get(chain) is some(seat) { @users[i].chains[chain] = seat }
  }
}

fn Model.link(edit self, user: Int, verb: Str, chain: Int) {
  id = @live(@users[user].types.get(@rules[chain].member))
  if verb != "DISCONNECT" { _ = @seat(user, chain) }
  is_member = @owner(chain, id) is not none
  if verb == "CONNECT" and is_member { fail refused("is_member") }
  if verb != "CONNECT" and not is_member { fail refused("not_member") }
  if verb == "DISCONNECT" and @rules[chain].is_mandatory { fail refused("mandatory") }
  before = copy self
  @leave(chain, id)
  if verb != "DISCONNECT" { @join(user, chain, id) }
  if verb == "RECONNECT" {
    @keep_seats_if_unmoved(before, chain, @seat(user, chain).owner)
  }

  @visit(user, id)
}

fn Model.goes_too(self, id: Int, gone: [Int], reach: Str) -> Bool {
  var owners = 0, owners_gone = 0
  for chain, rules in @rules {
    owner = @owner(chain, id) else continue
    owners += 1
    if not gone.has(owner) { continue }
    owners_gone += 1
    if reach == "" { fail refused("has_members") }
    if reach == "ALL" or rules.is_mandatory { return true }
  }

  reach == "SELECTIVE" and owners > 0 and owners_gone == owners
}

fn Model.erase(edit self, root: Int, reach: Str) -> Int {
  var gone: List<Int> = [root]
  everything = List.filled_by(@kinds.size, kind => @ids(kind)).flat_map(ids => ids)
  while everything.filter(id => not gone.has(id) and @goes_too(id, gone, reach)) is [id, ..] {
    gone.push(id)
  }

  @remove(gone)
}

fn Model.clear(edit self, kind: Int) -> Int {
  gone = @ids(kind)
  for chain, rules in @rules {
    if rules.is_mandatory and gone.any(id => not @list(chain, id).is_empty()) {
      fail refused("mandatory")
    }
  }

  @remove(gone)
}

fn Model.remove(edit self, gone: [Int]) -> Int {
  for id in gone {
    @records[id - 1].is_erased = true
    for chain in 0..@rules.size {
      @leave(chain, id)
      @lists.swap_remove((chain, id))
    }

    for edit user in @users { user.chains.retain((_, seat) => seat.owner != id) }
  }

  gone.size
}
