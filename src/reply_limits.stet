// How many answers go in a move's reply, or in a page of confusions.
import ./picks { Answer, LookAlike }

// How many times these answers name a look-alike in a bin. A reply's size grows with that.
pub spec fn mentions_in(answers: [Answer]) -> Int {
  answers.sum(told => {
    told.ruled_out.sum(named => named.bins.size) + told.unresolved.sum(named => named.bins.size)
  })
}

// Only the last answer may take a reply to 10,000 mentions, since an answer is never cut short.
pub spec fn fit_in_one_reply(answers: [Answer]) -> Bool {
  answers.is_empty() or (answers.size <= 50 and mentions_in(answers[..answers.size - 1]) < 10_000)
}

// In a cabinet of look-alikes every answer names all the others, so the full set grows as a square.
const max_answers = 50
const max_mentions = 10_000

pub fn have_room_for_another(answers: [Answer]) -> Bool {
  claim result == (answers.size < 50 and mentions_in(answers) < 10_000)

  mentions = answers.sum(told => count_bins(told.ruled_out) + count_bins(told.unresolved))
  answers.size < max_answers and mentions < max_mentions
}

fn count_bins(listed: [LookAlike]) -> Int { listed.sum(named => named.bins.size) }
