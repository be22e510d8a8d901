// The layouts that come with the program, for other modules' tests.
import ./layout { Layout }

const us_table: [u8] = embed "../layouts/us.layout"
const german_table: [u8] = embed "../layouts/de.layout"
const french_table: [u8] = embed "../layouts/fr.layout"

pub fn us() -> Layout { layout.parse(us_table.utf8_lossy()) }
pub fn german() -> Layout { layout.parse(german_table.utf8_lossy()) }
pub fn french() -> Layout { layout.parse(french_table.utf8_lossy()) }
