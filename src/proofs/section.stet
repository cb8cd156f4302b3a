part of section

proof fn credit_of_last(clips: [ClipId], credits: [Credit]) {
  require clips.size == credits.size, clips.size > 0

  spec last = clips.size - 1
  claim every clip: ClipId {
    credit_of(clips, credits, clip)
      == credit_of(clips[..last], credits[..last], clip)
        + if clips[last] == clip { credits[last] } else { 0 }
  }
}

proof fn credit_splits(clips: [ClipId], credits: [Credit], at: Int) {
  require clips.size == credits.size, 0 <= at <= clips.size
  claim every clip: ClipId {
    credit_of(clips, credits, clip)
      == credit_of(clips[..at], credits[..at], clip) + credit_of(clips[at..], credits[at..], clip)
  }
}
