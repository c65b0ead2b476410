// Whether a turn is previewed when the pointer or the focus comes to its button.
//
// As a question closes, the focus goes back to a button, and the pointer may be left over one. The
// member did neither, so previews are paused until they point at a turn or press Tab.
pub var are_paused = false

pub fn pause() { @are_paused = true }
pub fn resume() { @are_paused = false }
