// The steps of privacy.stet's proofs.
part of privacy

proof fn athlete_is_in_both(one: State, other: State, user: User?, id: Text, starter: Starter) {
  require look_alike(one, other, user)
  require any it in one.saved_athletes(id) { identical(it, starter) }
  claim any it in other.saved_athletes(id) { identical(it, starter) }

  key = (id, starter.id)
  prove one.athletes.row(key) is some(saved) and identical(saved.as_starter(key.1), starter)
  prove other.athletes.row(key) is some(saved) and identical(saved.as_starter(key.1), starter)
  prove any row in other.athletes.entries() { row.0 == key }
  prove any row in other.athletes.entries().filter(row => row.0.0 == id) {
    row.0 == key and identical(row.1.as_starter(row.0.1), starter)
  }
}

proof fn start_lists_are_alike(one: State, other: State, user: User?, id: Text) {
  require look_alike(one, other, user)
  claim identical(one.start_list(id), other.start_list(id))

  (a, b) = (one.saved_athletes(id), other.saved_athletes(id))
  prove every j in 0..a.size {
    every i in 0..j { a[i].id < a[j].id }
  }

  prove every j in 0..b.size {
    every i in 0..j { b[i].id < b[j].id }
  }

  prove every it in a {
    any same in b { identical(it, same) }
  } by {
    athlete_is_in_both(one, other, user, id, it)
  }

  prove look_alike(other, one, user)
  prove every it in b {
    any same in a { identical(it, same) }
  } by {
    athlete_is_in_both(other, one, user, id, it)
  }

  same_members_sorted(a, b, (x, y) => x.id < y.id)
}

proof fn own_places_are_alike(one: State, other: State, user: User, id: Text) {
  require look_alike(one, other, user)
  claim identical(one.athlete_id_of(id, user.id), other.athlete_id_of(id, user.id))
}

proof fn reads_are_alike(one: State, other: State, user: User?, id: Text) {
  require look_alike(one, other, user)
  claim identical(one.start_list(id), other.start_list(id))
  claim identical(one.athlete_names(id), other.athlete_names(id))
  claim identical(one.replay(id), other.replay(id))
  claim if one.competitions.has(id) {
    identical(access.viewer(one, user, id), access.viewer(other, user, id))
  }

  claim if user is some(member) {
    identical(one.athlete_id_of(id, member.id), other.athlete_id_of(id, member.id))
  }

  start_lists_are_alike(one, other, user, id)
  if user is some(member) { own_places_are_alike(one, other, member, id) }
}
