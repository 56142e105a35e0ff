// One upload, and the steps that it can take.

pub const max_size = 2 << 30

pub type UploadSize = Int where 1 <= it <= max_size

pub data Upload {
  size: UploadSize,
  since: Moment,  // When it was created.
}
