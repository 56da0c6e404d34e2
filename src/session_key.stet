// A session belongs to whoever has its key. The server keeps only the key's hash.
import codec
import sha256

pub type KeyHash = [u8; 32]

pub fn generate() -> Text {
  // **A key can't be guessed,** since it's 16 random bytes.
  claim any Random.bytes(size) returned bytes { size == 16 and result == codec.hex(bytes) }

  codec.hex(Random.bytes(16))
}

pub fn hash(key: Str) -> KeyHash { sha256.sha256(key) }
