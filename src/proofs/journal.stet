// What the proofs need to know of the changes that have yet to be noted.
part of journal

spec fn is_true_of(change: Change, site: Standby) -> Bool {
  match change {
    :original(id, state) => site.status.originals.get(id) == state
    :replacement(id, state) => site.status.replacements.get(id) == state
    :function(rank, state) => site.status.is_back.get(rank) == (state is :in_service)
    else => true
  }
}

// Whether there's a change for each original that isn't as it was last noted.
spec fn has_each_original(changes: [Change], noted: [Original], site: Standby) -> Bool {
  every id, state in site.status.originals {
    noted.get(id) == state
      or any change in changes { change is :original(named, _) and named == id }
  }
}

// Whether there's a change for each function that has come back or gone out of service.
spec fn has_each_service(changes: [Change], noted: [Service?], site: Standby) -> Bool {
  every rank, is_back in site.status.is_back {
    (rank < noted.size and (noted[rank] is some(:in_service)) == is_back)
      or any change in changes { change is :function(named, _) and named == rank }
  }
}
