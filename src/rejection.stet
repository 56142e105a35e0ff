// Why a request was rejected. The client gets "ERR" and the case's name.
pub type Rejection =
  | syntax      // The line isn't a command that's allowed at this point.
  | denied      // The token is wrong.
  | size        // No upload may have that size, or it's larger than the holding area now is.
  | too_many    // The server already remembers as many uploads as it can.
  | unknown     // There's no such upload.
  | full        // There's no room for the rest of the upload just now.
  | busy        // Too many connections are open with this ticket.
  | piece       // That isn't the offset or the length of the piece that's needed.
  | ended       // This connection's attempt is over, as when a newer one has taken its place.
  | unfinished  // The upload isn't finished yet.
  | finished    // The upload is finished, so it's too late to cancel it.
  | released    // The site has already released the upload.
  | cancelled   // The site has cancelled the upload.
  | down        // The disk failed or memory is short, so it may or may not have taken effect.
