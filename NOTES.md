# Notes

## Open questions about the spec
- **Which quotations are protected?** The spec doesn't say how one is marked. Here everything in
  quotation marks is, unless a session turns that off, and a session can list other passages.
- **What makes a word doubtful?** Here it's a letter that the linguists marked as doubtful, gave
  several spellings or gave no rule, or a capital in the middle of a sentence, which suggests a name.
- **Which decisions does a change of rules affect?** Here it's those whose own stem or word the new
  rules spell differently, and those that use a Latin letter which has left the alphabet.
- **Who may use the service?** Here anyone who can reach it may sign up as an editor, and a session
  is its editor's alone. So the editor has to hand a proposed glossary to the linguists.

## Rules that must always hold
1. Protected quotations, numbers and punctuation come out exactly as I wrote them.
2. My answer about a stem spreads only to words whose endings fit the suffix tables.
3. What I chose for one occurrence always outranks a general answer, an exception or a letter rule.
4. I'm always asked the question that settles the most occurrences, and a document isn't called
   final while a doubt is open.
5. When the official rules change, the decisions that they affect are reopened, and no others.
6. An answer that the service acknowledged is never lost.
7. Nobody else can read or change my documents, and only linguists can change the rules.
