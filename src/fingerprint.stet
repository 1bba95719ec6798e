// The fingerprint of a list of losses, which an administrator sends back to accept just those.
import codec
import json { Json }
import sha256 { Sha256 }
import ./conversion { Finding }
import ./trial { Item }

pub data Loss is Json { item: Item, finding: Finding }

// Hashes losses one at a time, so that they needn't all be kept.
pub type Fingerprint {
  hash: Sha256 = Sha256.new(),
  size: Size = 0,  // how many bytes have been hashed
  listing: ProofOnly<List<u8>> = proof_only([]),
  pub readonly losses: ProofOnly<List<Loss>> = proof_only([]),
}
  claim @size == @listing.size and @hash.has_input(@listing) and lists(@listing, @losses)

pub fn Fingerprint.new() -> Fingerprint {
  claim result.losses.is_empty()

  Fingerprint {}
}

pub fn Fingerprint.add(edit self, loss: Loss) {
  claim identical(@losses, old @losses + [loss])

  var record = json.encode(loss).into_bytes()
  record.put_be64(u64(record.size))
  @size += record.size
  @hash.add(record)
  @listing = proof_only(@listing + record)
  @losses = proof_only(@losses + [loss])
}

pub fn Fingerprint.text(self) -> Text {
  claim is_fingerprint_of(result, @losses)

  spec listing = Listing { bytes: @listing }
  codec.hex(@hash.digest())
}

pub spec data Listing { bytes: List<u8> }

// The text is the SHA-256 hash of a listing of exactly these losses.
pub spec fn is_fingerprint_of(text: Str, losses: [Loss]) -> Bool {
  any listing: Listing {
    lists(listing.bytes, losses)
      and codec.hex_decoded(text) == some(sha256.sha256_of(listing.bytes))
  }
}

// The bytes are each of the losses in turn, followed by its size.
spec fn lists(listing: [u8], losses: [Loss]) -> Bool {
  decreases losses.size

  last = losses.last() else return listing.is_empty()
  if listing.size < 8 { return false }
  end = listing.size - 8
  start = end - big_endian(listing[end..])
  start >= 0
    and json.spells(listing[start..end], last)
    and lists(listing[..start], losses[..losses.size - 1])
}

// One listing can't stand for two lists of losses, unless they're written alike, loss for loss. The
// next lemma rules that out, so only a collision in SHA-256 could give them the same fingerprint.
pub proof fn a_listing_is_read_one_way(listing: [u8], these: [Loss], those: [Loss]) {
  require lists(listing, these), lists(listing, those)
  decreases these.size
  claim these.size == those.size
    and every at in 0..these.size { are_written_alike(these[at], those[at]) }

  if these.is_empty() or those.is_empty() { return }
  end = listing.size - 8
  start = end - big_endian(listing[end..])
  (this_last, that_last) = (these.size - 1, those.size - 1)
  a_listing_is_read_one_way(listing[..start], these[..this_last], those[..that_last])
}

spec fn are_written_alike(this: Loss, that: Loss) -> Bool {
  any record: Listing {
    json.spells(record.bytes, this) and json.spells(record.bytes, that)
  }
}

pub proof fn different_losses_are_written_differently(record: Str, this: Loss, that: Loss) {
  require json.spells(record, this), json.spells(record, that)
  claim json.try_decode<Loss>(record) == this and this == that
}
