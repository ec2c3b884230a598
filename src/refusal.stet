// Why a request was refused. The client gets "ERR" and the case's name.
pub type Refusal =
  | unknown   // There's no such command.
  | bad       // An argument is missing, malformed or out of range.
  | busy      // The server has no room for the request now, or the caller has asked too often.
  | too_many  // The collection would need too many names on this device.
  | missing   // There's no such reader, or no such path in the listing or the collection.
  | not_open  // The connection has no download, since it hasn't had a successful OPEN.
  | changed   // The file is no longer the version that was asked for.
