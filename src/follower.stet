// What a node does with an update from the leader of its term.
part of node

fn Node.follow(edit self, update: Update) -> Progress {
  @role = :follower
  @reset_timer()
  match update {
    :append(append) => @accept_entries(append)
  }
}

fn Node.accept_entries(edit self, append: Append) -> Progress {
  if append.previous.number > @store.last().number { return :resend_from(@store.last().number + 1) }
  if not @store.has(append.previous) { return :resend_from(@commit + 1) }

  // An entry that's already here is left alone, since a late message mustn't drop those after it.
  for entry in append.entries {
    if not @store.has(entry.position) { @store.write_entry(entry) }
  }

  matched = append.previous.number + append.entries.size
  @commit_through(min(append.commit, matched))
  :matched(matched)
}
