// Proves that the replies about a sale give away no name or maximum that their reader may not know.
// Each function makes a reply, changes the secret, and makes the reply again. Nothing calls them.
import extra/data_table { Query, ServerPage }
import server/backend { User }
import ./bids { PastBid }
import ./closing { Deal }
import ./download { Row }
import ./questions { QuestionView }
import ./sale { Maximums }
import ./sales { SaleView }
import ./state { State, UserName }

// A refusal can give a secret away too, so it's compared like any other reply.
type Outcome<T, E> = replied(T) | refused(E)

fn outcome_of<T, E>(f: fn() -> T fails E) -> Outcome<T, E> {
  :replied(f() catch failure { return :refused(failure) })
}

// Only its seller learns a name from a sale, apart from the seller's own.
fn may_know_name(db: State, user: User, sale_id: Text, person_id: Text) -> Bool {
  db.sales.get(sale_id) is some(sale) and (sale.seller_id == user.id or sale.seller_id == person_id)
}

pub fn sale_hides_names(
  edit db: State,
  user: User,
  id: Text,
  person_id: Text,
  name: UserName,
) -> ProofOnly<Bool> fails nothing {
  claim result

  if may_know_name(db, user, id, person_id) { return proof_only(true) }
  before = outcome_of(() => sales.one(user, db, id))
  db.names.put(person_id, name)
  after = outcome_of(() => sales.one(user, db, id))
  proof_only(identical(before, after))
}

pub fn history_hides_names(
  edit db: State,
  user: User,
  id: Text,
  query: Query,
  person_id: Text,
  name: UserName,
) -> ProofOnly<Bool> fails nothing {
  claim result

  if may_know_name(db, user, id, person_id) { return proof_only(true) }
  before = outcome_of(() => bids.history(user, db, id, query))
  db.names.put(person_id, name)
  after = outcome_of(() => bids.history(user, db, id, query))
  proof_only(identical(before, after))
}

pub fn questions_hide_names(
  edit db: State,
  user: User,
  id: Text,
  person_id: Text,
  name: UserName,
) -> ProofOnly<Bool> fails nothing {
  claim result

  if may_know_name(db, user, id, person_id) { return proof_only(true) }
  before = outcome_of(() => questions.list(user, db, id))
  db.names.put(person_id, name)
  after = outcome_of(() => questions.list(user, db, id))
  proof_only(identical(before, after))
}

pub fn deals_hide_names(
  edit db: State,
  user: User,
  id: Text,
  person_id: Text,
  name: UserName,
) -> ProofOnly<Bool> fails nothing {
  claim result

  if may_know_name(db, user, id, person_id) { return proof_only(true) }
  before = outcome_of(() => closing.deals(user, db, id))
  db.names.put(person_id, name)
  after = outcome_of(() => closing.deals(user, db, id))
  proof_only(identical(before, after))
}

// A reader's own name is in their file.
pub fn download_hides_names(
  edit db: State,
  user: User,
  id: Text,
  offset: Size,
  person_id: Text,
  name: UserName,
) -> ProofOnly<Bool> fails nothing {
  claim result

  if may_know_name(db, user, id, person_id) or person_id == user.id { return proof_only(true) }
  before = outcome_of(() => download.batch(user, db, id, offset))
  db.names.put(person_id, name)
  after = outcome_of(() => download.batch(user, db, id, offset))
  proof_only(identical(before, after))
}

// Sets, changes or removes a buyer's maximums in a sale.
fn replace_maximums(edit db: State, key: (Text, Text), maximums: Maximums?) {
  if maximums is some(row) { db.maximums.put(key, row) } else { db.maximums.remove(key) }
}

pub fn sale_hides_maximums(
  edit db: State,
  user: User,
  id: Text,
  key: (Text, Text),
  maximums: Maximums?,
) -> ProofOnly<Bool> fails nothing {
  claim result

  if key.1 == user.id { return proof_only(true) }
  before = outcome_of(() => sales.one(user, db, id))
  replace_maximums(edit db, key, maximums)
  after = outcome_of(() => sales.one(user, db, id))
  proof_only(identical(before, after))
}

pub fn history_hides_maximums(
  edit db: State,
  user: User,
  id: Text,
  query: Query,
  key: (Text, Text),
  maximums: Maximums?,
) -> ProofOnly<Bool> fails nothing {
  claim result

  if key.1 == user.id { return proof_only(true) }
  before = outcome_of(() => bids.history(user, db, id, query))
  replace_maximums(edit db, key, maximums)
  after = outcome_of(() => bids.history(user, db, id, query))
  proof_only(identical(before, after))
}

pub fn deals_hide_maximums(
  edit db: State,
  user: User,
  id: Text,
  key: (Text, Text),
  maximums: Maximums?,
) -> ProofOnly<Bool> fails nothing {
  claim result

  if key.1 == user.id { return proof_only(true) }
  before = outcome_of(() => closing.deals(user, db, id))
  replace_maximums(edit db, key, maximums)
  after = outcome_of(() => closing.deals(user, db, id))
  proof_only(identical(before, after))
}

pub fn download_hides_maximums(
  edit db: State,
  user: User,
  id: Text,
  offset: Size,
  key: (Text, Text),
  maximums: Maximums?,
) -> ProofOnly<Bool> fails nothing {
  claim result

  before = outcome_of(() => download.batch(user, db, id, offset))
  replace_maximums(edit db, key, maximums)
  after = outcome_of(() => download.batch(user, db, id, offset))
  proof_only(identical(before, after))
}
