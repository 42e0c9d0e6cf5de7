// The notice on Paste about answers for single rows that no longer apply.
