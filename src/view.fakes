// What the pages need in a test, which says `with view`. Nothing is saved, and the lookout only
// answers when the test has it do so.
import ./lookout { Desk, Lookout }
import ./saver { Saver, Tray }
import ./summer { Summer }

with Lookout = Desk.new(), Saver = Tray.new(Summer {})
