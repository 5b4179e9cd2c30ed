// The lemma that the claims in club.stet need.
part of club

proof fn copies_add_up(like: Likeness, attempts: [Attempt], before: [Attempt], added: [Entry]) {
  require attempts.size == before.size + added.size
  require every i in 0..before.size { attempts[i] == before[i] }
  require every at in before.size..attempts.size {
    (stored, entry) = (attempts[at], added[at - before.size])
    like.fits(stored.event, stored.performer, stored.date, stored.score)
      == like.fits(entry.event, entry.performer, entry.date, entry.score)
  }

  claim like.attempts_in(attempts) == like.attempts_in(before) + like.rows_in(added)

  if added.size > 0 {
    copies_add_up(like, attempts[..attempts.size - 1], before, added[..added.size - 1])
  }
}
