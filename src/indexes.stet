// The indexes of the State's tables. They aren't saved, so they keep no trace of words that have
// been erased.
part of state

// Toward its author's quota, each writing counts for a little more than its text.
const row_overhead = 100

pub data WritingIndexes {
  public_run: store.Index<u64>,
  private_run: store.Index<u64>,
  private_clauses: store.Index<clauses.Key>,
  author: store.Index<Text>,    // Its amount counts toward the quota.
  sender: store.Index<Text>,    // only for messages
  party: store.Index<Text>,     // a message's sender and its recipient
  credited: store.Index<Text>,  // everyone whom a passage's credit names
  suspect: store.Index<Text>,   // Its amount is the number of doubtful passages.
}

pub WritingIndexes is store.Indexes<Int, Writing> {
  fn add_keys(edit self, _id: Int, writing: Writing) {
    // A sweep finds its writings by this index.
    claim every member: Text {
      @credited.has(member) == ((old @credited).has(member) or writing.names(member))
    }

    claim every member: Text {
      @sender.has(member)
        == ((old @sender).has(member)
          or (writing.place is :message(_) and writing.author == member))
    }

    claim every member: Text {
      @author.has(member) == ((old @author).has(member) or writing.author == member)
    }

    source = matching.Source(writing.author, pieces.opened(writing.pieces))
    runs = source.runs()
    if writing.place is :message(to) {
      for hash in runs { @private_run.add(hash) }
      for key in clauses.keys(source) { @private_clauses.add(key) }
      @sender.add(writing.author)
      @party.add(writing.author)
      @party.add(to)
    } else {
      for hash in runs { @public_run.add(hash) }
    }

    @author.add_amount(writing.author, row_overhead + writing.size())
    for at, piece in writing.pieces {
      invariant every member: Text {
        @credited.has(member)
          == ((old @credited).has(member) or any i in 0..at { names(writing.pieces[i], member) })
      }

      :passage(_, credit) = piece else continue
      @credited.add(credit.writer())
      suspects = credit.suspects()
      spec credited_before = @credited
      for done, suspect in suspects {
        invariant every member: Text {
          @credited.has(member) == (credited_before.has(member) or suspects[..done].has(member))
        }

        @credited.add(suspect)
        @suspect.add_amount(suspect, 1)
      }
    }
  }
}

pub spec fn Writing.names(self, member: Str) -> Bool {
  any at in 0..@pieces.size { names(@pieces[at], member) }
}

spec fn names(piece: Piece, member: Str) -> Bool {
  match piece {
    :passage(_, :sure(writer)) => writer == member
    :passage(_, :echo(other, writer)) | :passage(_, :misquote(writer, other, _)) => {
      writer == member or other == member
    }
    :passage(_, :echoed_misquote(first, writer, quoted, _)) => {
      writer == member or first == member or quoted == member
    }
    :layout(_) | :removed => false
  }
}

pub data DisputeIndexes {
  party: store.Index<Text>,     // everyone whom they name
  suspect: store.Index<Text>,   // Its amount is the number of doubts that they add.
  claimant: store.Index<Text>,  // Its amount is the number of claims.
}

pub DisputeIndexes is store.Indexes<Int, Disputes> {
  fn add_keys(edit self, _id: Int, disputed: Disputes) {
    // A sweep and a cancellation find their disputes by this index.
    claim every member: Text {
      @party.has(member) == ((old @party).has(member) or disputed.names(member))
    }

    parties = disputed.parties()
    for done, party in parties {
      invariant every member: Text {
        @party.has(member) == ((old @party).has(member) or parties[..done].has(member))
      }

      @party.add(party)
    }

    for (suspect, _) in disputed.doubts() { @suspect.add_amount(suspect, 1) }
    for each in disputed.claims { @claimant.add_amount(each.member, 1) }
  }
}

pub data ReactionIndexes { member: store.Index<Text> }

pub ReactionIndexes is store.Indexes<(Int, Text, Text), Reaction> {
  fn add_keys(edit self, key: (Int, Text, Text), _reaction: Reaction) { @member.add(key.2) }
}

pub data SubscriptionIndexes { due: store.Due }

pub SubscriptionIndexes is store.Indexes<Text, Subscription> {
  fn add_keys(edit self, _member: Text, subscription: Subscription) { @due.add(subscription.due) }
}

pub data DepartureIndexes { due: store.Due }

pub DepartureIndexes is store.Indexes<Text, Departure> {
  fn add_keys(edit self, _member: Text, departure: Departure) {
    match departure.stage {
      :grace => @due.add(departure.grace_ends)
      :sweeping(_, due) => @due.add(due)
      :swept => {}
    }
  }
}
