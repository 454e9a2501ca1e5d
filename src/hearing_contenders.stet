// Picks the firings that a choice is judged by, and the versions that are worth a reading.
part of hearing

// Returns the candidates that the choice is judged by. They're those of the track's firings from
// the choice up to `end`, and those of the strays that have a place in it.
fn Hearing.evidence(self, end: Size) -> List<Candidate> {
  proved require @is_sound()

  claim candidates_fit(@sheet, @performance, result)

  movable = Set.of(@anchors[@start..end].map(anchor => anchor.firing))
  var candidates = List<Candidate>(), strays = Map<(Size, Size), Int>()
  for candidate in @within_reach(end) {
    if not movable.has(candidate.firing) {
      if @choice.places_for(candidate).is_empty() or @on_track.has(candidate.firing) { continue }

      // Between two anchors, a cue that chatters soon runs out of places.
      key = (@anchors.partition_point(anchor => anchor.turn < candidate.turn), candidate.places[0])
      strays.increment(key)
      if strays[key] > max_places_per_cue { continue }
    }

    candidates.push(candidate)
  }

  candidates
}

// Returns the versions that could fit as well as the track's, each with the positions of the
// candidates that concern it. One version stands for its twins, and that's the track's if it can
// be.
fn Hearing.contenders(self, played: Word?, candidates: [Candidate]) -> Map<Word, List<Size>> {
  played_twins = played.map(version => @choice.twins_of[version])
  var concerns = Map<Word, List<Size>>(), tracked = List<Size>()
  for index, candidate in candidates {
    is_stray = not @on_track.has(candidate.firing)
    if not is_stray { tracked.push(index) }
    for place in @choice.places_for(candidate) {
      version = @version_at(place) else panic("a place in a choice has no version")
      twins = @choice.twins_of[version]
      stand_in = if twins == played_twins { played } else { some(@choice.twins[twins][0]) }
      if version != stand_in { continue }
      edit strays = concerns.get_or_insert(version, [])
      if is_stray and strays.last() != index { strays.push(index) }
    }
  }

  // With no stray to gain, a version can only fit as well if it has all of the track's firings.
  concerns.retain((version, strays) => {
    kept = tracked.filter(index => not @choice.places_in(version, candidates[index]).is_empty())
    not strays.is_empty()
      or Set.of(kept.map(index => candidates[index].firing)).size == @end - @start
  })

  for _, edit strays in concerns { strays = (strays + tracked).sorted() }
  concerns
}

// Twins are read alike, so that the cues never fit one better than another.
fn Hearing.with_twins(self, reading: Reading) -> List<Reading> {
  proved require @is_sound() and anchors_fit(@sheet, @performance, reading.anchors)

  claim every twin in result { anchors_fit(@sheet, @performance, twin.anchors) }

  twins = @choice.twins_of.get(reading.version) else return [reading]
  own = @choice.places[reading.version]
  @choice.twins[twins].map(version => {
    theirs = @choice.places[version]
    Reading {
      version,
      start: reading.start,
      end: reading.end,
      anchors: moved(reading.anchors, own, theirs),
      out_of_turn: moved(reading.out_of_turn, own, theirs),
      fit: reading.fit,
    }
  })
}

// Moves each anchor from one version's places to the same step of its twin's. Any other stays.
fn moved(anchors: [Anchor], own: [Size], theirs: [Size]) -> List<Anchor> {
  anchors.map(anchor => {
    step = anchor.place - own[0]
    if own.get(step) == anchor.place { Anchor { ..anchor, place: theirs[step] } } else { anchor }
  })
}
