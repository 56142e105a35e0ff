// A sender proves that an upload is theirs by its ticket. The server saves only the upload's id,
// which is a hash of the ticket, so neither the saved data nor a listing lets anyone send to it.
import codec
import sha256

pub type Ticket = distinct Text
pub type UploadId = Text

pub fn new_ticket() -> Ticket { Ticket(codec.hex(Random.bytes(16))) }

pub fn Ticket.upload_id(self) -> UploadId { codec.hex(sha256.sha256(Text(self))[..16]) }
