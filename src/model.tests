// A slow, plain database that's written from README.md, and shares no code with the real one.
// Its record types are T0, T1 and T2, each with one number N, which is the key of T2. Its chain
// types are C0 and up. A chain is a list of record numbers, and a gap is a range of that list.

pub data Rules { owner: Int, member: Int, is_mandatory: Bool, is_automatic: Bool, order: Text }

pub type Step =
  | store(kind: Int, n: Int)
  | modify(kind: Int, n: Int)
  | erase(kind: Int, reach: Text)
  | find_key(n: Int)
  | find_in_type(word: Text, kind: Int)
  | find_in_chain(word: Text, chain: Int)
  | link(verb: Text, chain: Int)

pub data Refused { code: Text }

data Record { kind: Int, n: Int, is_erased: Bool = false }
type Spot = at_owner | on(Int) | gap(Hole)

// The members at `from..to` have joined in the gap. The one that left it had this N and this turn.
data Hole { from: Int, to: Int, n: Int, turn: Int }
data Seat { owner: Int, spot: Spot }
data User { current: Int? = none, types: Map<Int, Int> = Map(), chains: Map<Int, Seat> = Map() }

// A record's number is one more than its position in `records`.
pub type Model {
  rules: List<Rules>,
  records: List<Record> = [],
  lists: Map<(Int, Int), List<Int>> = Map(),  // By chain type and owner.
  joins: List<(Int, Int)> = [],  // Each chain type and member, in the order that they joined.
  users: List<User> = [User {}, User {}],
}

pub fn Model.new(take rules: List<Rules>) -> Model { Model { rules } }

fn refused(code: Str) -> Refused { Refused { code } }

// Returns the reply. After a failure, discard the model.
pub fn Model.run(edit self, user: Int, step: Step) -> Text {
  match step {
    :store(kind, n) => {
      id = @records.size + 1
      @records.push(Record { kind, n })
      for chain, rules in copy @rules {
        if rules.member == kind and rules.is_automatic { @join(user, chain, id) }
      }

      @check_key(id)
      @visit(user, id)
      "OK {@name(id)}"
    }
    :modify(kind, n) => {
      id = @current_as(user, kind)
      before = copy self
      for chain, rules in before.rules {
        if @records[id - 1].n != n and rules.order.ends_with(" N") { @leave(chain, id) }
      }

      @records[id - 1].n = n
      @check_key(id)
      for chain in 0..@rules.size {
        if before.owner(chain, id) is some(owner) and @owner(chain, id) is none {
          @insert(chain, Seat { owner, spot: :at_owner }, id)
          @keep_seats_if_unmoved(before, chain, owner)
        }
      }

      @visit(user, id)
      "OK"
    }
    :erase(kind, reach) => "OK {@erase(@current_as(user, kind), reach)}"
    :find_key(n) => @found(
      user,
      @ids(2).first_where(id => @records[id - 1].n == n) else fail refused("not_found"),
    )
    :find_in_type(word, kind) => @found(user, @in_type(user, word, kind))
    :find_in_chain(word, chain) => @found(user, @in_chain(user, word, chain))
    :link(verb, chain) => {
      @link(user, verb, chain)
      "OK"
    }
  }
}

// The reply to POSITIONS.
pub fn Model.positions(self, user: Int) -> Text {
  var lines = ""
  if @users[user].current is some(id) { lines.add("AT SESSION {@name(id)}\n") }
  for kind in 0..3 {
    if @users[user].types.get(kind) is some(id) { lines.add("AT RECORD T{kind} {@name(id)}\n") }
  }

  for chain in 0..@rules.size {
    seat = @users[user].chains.get(chain) else continue
    spot: Text = match seat.spot {
      :at_owner => ""
      :on(id) => "/{@name(id)}"
      :gap(hole) if hole.from == 0 => "/GAP"
      :gap(hole) => "/{@name(@list(chain, seat.owner)[hole.from - 1])}/GAP"
    }

    lines.add("AT CHAIN C{chain} {@name(seat.owner)}{spot}\n")
  }

  lines + "OK"
}

pub fn Model.name(self, id: Int) -> Text {
  "T{@records[id - 1].kind}#{id}{if @records[id - 1].is_erased { "/ERASED" } else { "" }}"
}

pub fn Model.ids(self, kind: Int) -> List<Int> {
  List
    .filled_by(@records.size, i => i + 1)
    .filter(id => @records[id - 1].kind == kind and not @records[id - 1].is_erased)
}

pub fn Model.list(self, chain: Int, owner: Int) -> List<Int> { @lists.get((chain, owner)) else [] }

fn Model.owner(self, chain: Int, id: Int) -> Int? {
  @lists.keys().first_where(key => key.0 == chain and @lists[key].has(id))?.1
}

fn Model.check_key(self, id: Int) {
  same = @ids(2).filter(other => @records[other - 1].n == @records[id - 1].n)
  if same.size > 1 { fail refused("duplicate") }
}

// ## Finding

fn Model.live(self, position: Int?) -> Int {
  id = position else fail refused("no_position")
  if @records[id - 1].is_erased { fail refused("erased") }
  id
}

fn Model.current_as(self, user: Int, kind: Int) -> Int {
  id = @live(@users[user].current)
  if @records[id - 1].kind != kind { fail refused("wrong_type") }
  id
}

fn Model.seat(self, user: Int, chain: Int) -> Seat {
  @users[user].chains.get(chain) else fail refused("no_position")
}

fn Model.visit(edit self, user: Int, id: Int) {
  kind = @records[id - 1].kind
  @users[user].current = id
  @users[user].types[kind] = id
  for chain, rules in copy @rules {
    if rules.owner == kind {
      @users[user].chains[chain] = Seat { owner: id, spot: :at_owner }
    }

    if @owner(chain, id) is some(owner) {
      @users[user].chains[chain] = Seat { owner, spot: :on(id) }
    }
  }
}

fn Model.found(edit self, user: Int, id: Int) -> Text {
  @visit(user, id)
  "OK {@name(id)} N={@records[id - 1].n}"
}

fn Model.in_type(self, user: Int, word: Str, kind: Int) -> Int {
  ids = @ids(kind)
  if word == "FIRST" { return ids.first() else fail refused("end") }
  if word == "LAST" { return ids.last() else fail refused("end") }
  from = @users[user].types.get(kind) else fail refused("no_position")
  match word {
    "NEXT" => ids.first_where(id => id > from) else fail refused("end")
    "PRIOR" => ids.last_where(id => id < from) else fail refused("end")
    else => @live(from)
  }
}

// Where in the list PRIOR and NEXT lead to.
fn neighbors(list: [Int], spot: Spot) -> (Int, Int) {
  match spot {
    :at_owner => (list.size - 1, 0)
    :gap(hole) => (hole.from - 1, hole.to)
    :on(id) => {
      at = list.find(id) else panic("a seat is on a member")
      (at - 1, at + 1)
    }
  }
}

fn Model.in_chain(self, user: Int, word: Str, chain: Int) -> Int {
  seat = @seat(user, chain)
  list = @list(chain, seat.owner)
  (prior, next) = neighbors(list, seat.spot)
  match (word, seat.spot) {
    ("FIRST", _) => list.first() else fail refused("end")
    ("LAST", _) => list.last() else fail refused("end")
    ("NEXT", :gap(hole)) if next == list.size =>
      list.first_where(id => @is_past(chain, list, id, hole)) else fail refused("end")
    ("NEXT", _) => list.get(next) else fail refused("end")
    ("PRIOR", _) => list.get(prior) else fail refused("end")
    ("CURRENT", :gap(_)) => fail refused("erased")
    ("CURRENT", :on(id)) => id
    else => seat.owner
  }
}

fn Model.turn(self, chain: Int, id: Int) -> Int {
  @joins.find_last_where(join => join == (chain, id)) else panic("a member has joined")
}

// Whether a member is past a gap that nothing followed.
fn Model.is_past(self, chain: Int, list: [Int], id: Int, hole: Hole) -> Bool {
  (n, turn) = (@records[id - 1].n, @turn(chain, id))
  match @rules[chain].order {
    "FIRST" => false
    "ASCENDING N" => (n, turn) > (hole.n, hole.turn)
    "DESCENDING N" => (-n, turn) > (-hole.n, hole.turn)
    else => list[hole.from..].has(id)
  }
}

// ## Changing

fn Model.join(edit self, user: Int, chain: Int, id: Int) { @insert(chain, @seat(user, chain), id) }

fn Model.insert(edit self, chain: Int, seat: Seat, id: Int) {
  list = @list(chain, seat.owner)
  n = @records[id - 1].n
  at = match @rules[chain].order {
    "FIRST" => 0
    "LAST" => list.size
    "NEXT" => if seat.spot is :gap(hole) { hole.from } else { neighbors(list, seat.spot).1 }
    "PRIOR" => neighbors(list, seat.spot).0 + 1
    "ASCENDING N" => list.count(other => @records[other - 1].n <= n)
    else => list.count(other => @records[other - 1].n >= n)
  }

  @lists.get_or_insert((chain, seat.owner), []).insert(at, id)
  @joins.push((chain, id))
  for edit user in @users {
    edit other = user.chains.get(chain) else continue
    if other.owner == seat.owner and edit other.spot is :gap(hole) {
      if at < hole.from { hole.from += 1 }
      if at <= hole.to { hole.to += 1 }
    }
  }
}

fn Model.leave(edit self, chain: Int, id: Int) {
  owner = @owner(chain, id) else return
  at = @list(chain, owner).find(id) else panic("its owner lists it")
  _ = @lists[(chain, owner)].remove(at)
  left = Hole { from: at, to: at, n: @records[id - 1].n, turn: @turn(chain, id) }
  for edit user in @users {
    edit seat = user.chains.get(chain) else continue
    if seat.owner == owner and edit seat.spot is :gap(hole) {
      if at < hole.from { hole.from -= 1 }
      if at < hole.to { hole.to -= 1 }
    }

    if seat.spot == :on(id) { seat.spot = :gap(left) }
  }
}

// A member that has left and come back to the same place disturbs nobody.
fn Model.keep_seats_if_unmoved(edit self, before: Model, chain: Int, owner: Int) {
  if @list(chain, owner) != before.list(chain, owner) { return }
  for i, user in before.users {
    if user.chains.get(chain) is some(seat) { @users[i].chains[chain] = seat }
  }
}

fn Model.link(edit self, user: Int, verb: Str, chain: Int) {
  id = @live(@users[user].types.get(@rules[chain].member))
  if verb != "DISCONNECT" { _ = @seat(user, chain) }
  is_member = @owner(chain, id) is not none
  if verb == "CONNECT" and is_member { fail refused("is_member") }
  if verb != "CONNECT" and not is_member { fail refused("not_member") }
  if verb == "DISCONNECT" and @rules[chain].is_mandatory { fail refused("mandatory") }
  before = copy self
  @leave(chain, id)
  if verb != "DISCONNECT" { @join(user, chain, id) }
  if verb == "RECONNECT" {
    @keep_seats_if_unmoved(before, chain, @seat(user, chain).owner)
  }

  @visit(user, id)
}

fn Model.goes_too(self, id: Int, gone: [Int], reach: Str) -> Bool {
  var owners = 0, owners_gone = 0
  for chain, rules in @rules {
    owner = @owner(chain, id) else continue
    owners += 1
    if not gone.has(owner) { continue }
    owners_gone += 1
    if reach == "" { fail refused("has_members") }
    if reach == "ALL" or rules.is_mandatory { return true }
  }

  reach == "SELECTIVE" and owners > 0 and owners_gone == owners
}

fn Model.erase(edit self, root: Int, reach: Str) -> Int {
  var gone: List<Int> = [root]
  everything = @ids(0) + @ids(1) + @ids(2)
  while everything.filter(id => not gone.has(id) and @goes_too(id, gone, reach)) is [id, ..] {
    gone.push(id)
  }

  for id in gone {
    @records[id - 1].is_erased = true
    for chain in 0..@rules.size {
      @leave(chain, id)
      @lists.swap_remove((chain, id))
    }

    for edit user in @users { user.chains.retain((_, seat) => seat.owner != id) }
  }

  gone.size
}
