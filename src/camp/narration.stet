// Which passages and prompts each member is shown. Their wording is in tale.stet and ending.stet.
part of camp

// What a member is told as the game enters its present stage.
fn Camp.narration(self, member: Member, too_slow: [Seat], now: MonotonicTime) -> List<Text> {
  // Until morning, the only score that's worked out for a member is their own.
  claim before reckoning.score(scored, _) {
    @game is some(current) and (current.stage is :over or seat_of(member.name, current) == scored)
  }

  // The night and the scores are told from all of this game's outcomes, and from nothing else.
  claim before ending.shelter(outcomes) { @game?.outcomes == outcomes }
  claim before ending.fate(outcomes) { @game?.outcomes == outcomes }
  claim before ending.other_tent(outcomes, _) { @game?.outcomes == outcomes }
  claim before ending.morning(outcomes, _) { @game?.outcomes == outcomes }
  claim before reckoning.score(_, outcomes) { @game?.outcomes == outcomes }

  current = @game else return []
  seat = seat_of(member.name, current)
  var passages = List<Text>()
  match current.stage {
    :opening => {}
    :playing(round) => {
      if round.phase == :calling { passages.push(tale.round_heading(round.pieces[0].layer)) }
      if @prompt_for(member.name, now) is some(prompt) {
        passages.push(prompt)
      } else if round.phase == :handing_over
          and seat is some(own)
          and current.presence[own] == :here {
        passages.push("\nYou listen, but no pair of voices comes for you.")
      }
    }
    :resting => {
      latest = current.outcomes.last_items(current.names.size)
      passages.push(tale.results(latest, current.names))
      layer = latest[0].piece.layer
      if stake.vital_layers.has(layer) { passages.push(tale.progress(stake.tally(layer, latest))) }
      if seat is some(own) {
        points = reckoning.score(own, current.outcomes).points()
        passages.push("\nYou have {points.with_noun("point", "points")}. Nobody else is told.")
      }
    }
    :searching => passages.push(tale.searching(current.deadline - now))
    :dusk(_) => passages.push(@prompt_for(member.name, now) else panic("dusk is shown to everyone"))
    :sheltering => {
      passages.push(ending.shelter(current.outcomes))
      passages.push(ending.fate(current.outcomes))
    }
    :listening => passages.push(ending.other_tent(current.outcomes, current.names))
    :over => {
      passages.push(ending.morning(current.outcomes, current.names))
      passages.push("Type to talk, or /start to play again.")
    }
  }

  if seat is some(own)
      and current.presence[own] == :astray
      and (too_slow.has(own) or not current.is_ending()) {
    passages.push(tale.strayed(is_just_now: too_slow.has(own)))
  }

  passages
}

// At dusk there's something to show everyone, even if they're astray, watching or have chosen.
fn Camp.prompt_for(self, name: Str, now: MonotonicTime) -> Text? {
  current = try @game
  seat = seat_of(name, current)
  time_left = current.deadline - now
  if current.stage is :dusk(evening) {
    private = match seat {
      some(own) => tale.ask_to_give(evening.hand(own), evening.pieces, time_left)
      none => tale.watch_dusk(time_left)
    }

    return "{tale.shortfall(evening.short_layers, evening.pieces)}\n{private}"
  }

  tale.ask(try current.prompt(try seat), current.names, time_left)
}

fn Camp.welcome_back(self, name: Str, now: MonotonicTime) -> Text {
  "You find the others again.\n{@prompt_for(name, now) else "Wait for your turn."}"
}
