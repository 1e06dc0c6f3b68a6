// The game's one button: who is holding it, and whether letting go brings the brush down.

// A click, or a double click, that sets the press going is taken to be over within this time.
const longest_click = 500ms

pub type Release =
  // The brush comes down.
  | meant
  // The player may only have meant to set the press going, so it comes down only on the green.
  | wary

pub type Button {
  // The keys and pointers that are down. Together they make one hold.
  holders: Set<Text> = Set(),
  // When the shift started, or when a new hold last ended a pause.
  started_at: MonotonicTime,
  // This lasts until the hold is let go, even if another pause breaks into it first.
  did_hold_end_pause: Bool = false,
}

pub fn Button.new(now: MonotonicTime) -> Button { Button { started_at: now } }

pub fn Button.is_down(self) -> Bool { not @holders.is_empty() }

pub fn Button.add_holder(edit self, holder: Str) { @holders.add(holder) }

// The page may never hear these come up, as when the window has lost the focus.
pub fn Button.forget_holders(edit self) { @holders = Set<Text>() }

pub fn Button.end_pause(edit self, now: MonotonicTime) {
  @started_at = now
  @did_hold_end_pause = true
}

// Takes a key or a pointer off the button. It's none unless that ends the hold.
pub fn Button.lift(edit self, holder: Str, is_playing: Bool, now: MonotonicTime) -> Release? {
  if not @holders.has(holder) { return none }
  @holders.swap_remove(holder)

  // The hold goes on while any holder is left, and a stopped press keeps it to be taken over.
  if @is_down() or not is_playing { return none }

  is_wary = @did_hold_end_pause or now - @started_at < longest_click
  @did_hold_end_pause = false
  if is_wary { :wary } else { :meant }
}
