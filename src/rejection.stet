// Why a request was rejected. The client gets "ERR" and the case's name.
pub type Rejection =
  | unknown  // There's no such command.
  | args     // It has the wrong number of arguments.
  | bad      // An argument is malformed or out of range.
  | denied   // The caller may not do that.
  | missing  // There's no such campaign, or the caller has no such open break or spot.
  | quota    // The new quota is less than what's already shown or held.
  | held     // The campaign can't be removed, because it's in an open break.
  | full     // There's no room for the campaign or its terms, or the player has too many breaks.
  | rivals   // The spot can't be skipped, because the two beside it are rivals.
