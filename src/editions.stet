// A report is worked out whenever it's read, and has to stay as it was first told. So each saved
// night has the edition of the reports that was current at its dawn, and is always told in that
// one.
//
// Editions aren't numbered as releases are, since most releases leave the reports alone. fixtures/
// has data from each of the first five releases.
//
// | Edition | Is of the nights that were saved by      |
// | first   | the first release                        |
// | second  | the second, third, fourth or fifth       |
// | third   | the sixth release, or any that followed  |
//
// To change a report's words, a range, a pace or an errand's minutes, add an edition, and a method
// here for the code to ask. Leave what the other editions say as it is.

pub type Edition = first | second | third

pub const current = Edition.third

// The second edition made three changes.

// Guards and thieves are at "the belfry". They used to be at "the bell", even if that had gone
// earlier in the night.
pub fn Edition.says_belfry(self) -> Bool { self is not :first }

// A player's name is in quotes. It used to be bare, and so could pass for a description.
pub fn Edition.quotes_names(self) -> Bool { self is not :first }

// Footsteps that are far from both ends of their lane are between the two. They used to be near the
// nearer end, however far off that was.
pub fn Edition.says_between(self) -> Bool { self is not :first }

// The third edition made one.

// Whoever was to leave at dawn or later is told "Dawn came before you set out." They used to be
// told that it came before they could reach their errand's place.
pub fn Edition.says_never_left(self) -> Bool { self is not :first | :second }
