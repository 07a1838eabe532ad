// What's on a puzzle's board. It's saved as one, and Undo brings it back as one.
import ./layout { Layout }
import ./pin { Pin }

pub data Position { layout: Layout, pin: Pin? }
