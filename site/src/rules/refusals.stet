// Why something that was typed can't be done, as a sentence for the person who typed it.
pub data Refusal { reason: Text }
