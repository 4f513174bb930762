// A report is worked out whenever it's read, and has to stay as it was first told. So each saved
// night has the edition of the reports that was current at its dawn, and is always told in that
// one.
//
// To change what reports say, add an edition, and leave the others as they are.

pub type Edition = first | second | third

pub const current = Edition.third
