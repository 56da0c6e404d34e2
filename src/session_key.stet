// A session belongs to whoever has its key. The server keeps only the key's hash.
import codec
import sha256

pub type KeyHash = [u8; 32]

pub fn generate() -> Text { codec.hex(Random.bytes(16)) }

pub fn hash(key: Str) -> KeyHash { sha256.sha256(key) }
