// Why a command wasn't carried out, in words for the person who gave it.
pub data Refusal { message: Text }
