// A count that can't be zero, such as a number of copies or the size of a batch.
pub type Positive = Size where it >= 1
