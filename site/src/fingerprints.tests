import codec
import sha256

// Stands for a list that has to stay just as it is, and is too long to write out.
pub fn fingerprint(lines: [Text]) -> Text { codec.hex(sha256.sha256(lines.join("\n"))[..8]) }
