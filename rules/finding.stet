// How an installed part meets a requirement, or makes a directive apply.
pub data Chain {
  // The part that's required or under `applies_to`, and then each replacement in turn, up to the
  // installed part. It's just one part if that first part itself is installed.
  parts: List<Text>,
  // Where that part is in the assembly's `installed` list.
  position: Size,
}

// What was found for one required part.
pub type Finding = met(Chain) | missing(Text)
