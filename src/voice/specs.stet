// The terms that the voice's claims use: first for entries, then for queues, and then for changes.
// Some restate what the code does, so that one slip can't change both a rule and its check.
part of voice

spec fn is_speech(entry: Entry) -> Bool { entry.event is :spoken(_, _) | :cut(_, _) }

spec fn is_notice(entry: Entry) -> Bool { entry.event is :spoken(:urgent, _) }

// A trial that ran, and wasn't cancelled.
spec fn is_trial(entry: Entry) -> Bool { entry.event is :trial(_, :clean | :spoiled) }

spec fn is_spoiled(entry: Entry) -> Bool { entry.event is :trial(_, :spoiled) }

spec fn takes_time(entry: Entry) -> Bool { is_speech(entry) or is_trial(entry) }

spec fn is_whole(entry: Entry) -> Bool {
  entry.event is :spoken(_, sentence) and entry.end - entry.start == sentence.duration_ms()
}

spec fn is_timed_truly(entry: Entry) -> Bool {
  match entry.event {
    :spoken(_, _) => is_whole(entry)
    :cut(_, sentence) => entry.end - entry.start < sentence.duration_ms()
    :trial(_, :clean | :spoiled) => entry.start <= entry.end
    :trial(_, :cancelled) | :replaced(_) | :repeat(_, _) | :hold(_, _) | :rate(_) =>
      entry.start == entry.end
  }
}

spec fn may_overlap(a: Entry, b: Entry) -> Bool {
  not takes_time(a)
    or not takes_time(b)
    or (is_notice(a) and is_spoiled(b))
    or (is_spoiled(a) and is_notice(b))
}

spec fn may_follow(earlier: Entry, later: Entry) -> Bool {
  earlier.end <= if may_overlap(earlier, later) { later.end } else { later.start }
}

// Whether a trial ran ahead of an instruction that was sent before it.
spec fn is_overtaking(earlier: Entry, later: Entry) -> Bool {
  earlier.event is :trial(number, :clean | :spoiled)
    and later.event is :spoken(:instruction, sentence) | :cut(:instruction, sentence)
    and sentence.message <= number
}

// The sentences of one kind that the entries show as heard to their ends.
spec fn heard(entries: [Entry], kind: Kind) -> [Sentence] {
  last = entries.last() else return []
  earlier = heard(entries[..entries.size - 1], kind)
  if last.event is :spoken(its_kind, sentence) and its_kind == kind {
    earlier + [sentence]
  } else {
    earlier
  }
}

spec fn ending(run: Run, end: Int) -> Entry {
  outcome = if run.is_spoiled { Outcome.spoiled } else { Outcome.clean }
  Entry { start: run.start, end, event: :trial(run.number, outcome) }
}

// This covers the instructions that are yet to be sent, too.
spec fn Voice.has_only_instructions_after(self, number: Int) -> Bool {
  number <= @newest_number and every sentence in @queues.instructions { sentence.message > number }
}

spec fn Voice.has_outdated_sentence(self) -> Bool {
  @queues.progress.first() is some(first) and first.message != @newest_update
}

// Whether a queue is as it was before, except that its sentences from this place on have the rate.
pub spec fn is_at_rate(queue: [Sentence], before: [Sentence], rate: Rate, from: Int) -> Bool {
  queue.size == before.size and every i, sentence in before {
    queue[i] == if i < from { sentence } else { Sentence { ..sentence, rate } }
  }
}

spec fn Voice.is_cut_by(self, rate: Rate) -> Bool {
  turn = @turn else return false
  sentence = @queues.of_kind(turn.kind)[0]
  turn.kind is not :urgent and Sentence { ..sentence, rate }.duration_ms() != sentence.duration_ms()
}

// The updates that are left to say if the voice is interrupted now.
spec fn Voice.progress_after_cut(self) -> [Sentence] {
  if @has_outdated_sentence() { @queues.progress[1..] } else { @queues.progress }
}

// What the transcript has to say if the voice is interrupted now.
spec fn Voice.interruption(self) -> [Entry] {
  turn = @turn else return []
  if turn.kind is :urgent { return [] }
  sentence = @queues.of_kind(turn.kind)[0]
  [Entry { start: turn.start, end: @now, event: :cut(turn.kind, sentence) }]
    + if @has_outdated_sentence() { [instant(@now, :replaced(sentence.message))] } else { [] }
}

// When a sentence has to begin, if these entries are all that has ended since the voice was as it
// is now. A notice doesn't wait for a trial's end.
spec fn Voice.start_after(self, ended: [Entry], kind: Kind) -> Int? {
  is_overlapped = kind is :urgent and ended.last() is some(last) and is_trial(last)
  count = if is_overlapped { ended.size - 1 } else { ended.size }
  if count > 0 { return ended[count - 1].end }
  if @turn?.kind == kind { @turn?.start } else { none }
}

// Whether a trial that was running still is, with the same times, and is spoiled only if it was
// already or has now been disturbed.
spec fn Voice.keeps_running(self, before: Run?, is_disturbed: Bool) -> Bool {
  run = before else return true
  @queues.running == Run { ..run, is_spoiled: run.is_spoiled or is_disturbed }
}

// Whether its messages, its holds and any sentence under way are as they were.
spec fn Voice.keeps_speech(self, before: Voice) -> Bool {
  @queues.urgent == before.queues.urgent
    and @queues.instructions == before.queues.instructions
    and @queues.progress == before.queues.progress
    and @newest_update == before.newest_update
    and @is_paused == before.is_paused
    and @is_silent == before.is_silent
    and @now == before.now
    and if before.turn is none {
      @turn is none or @turn?.start == @now
    } else {
      @turn == before.turn
    }
}
