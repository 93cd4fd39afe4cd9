# joins

Typed mailboxes, with reactions that fire once a message is waiting in every mailbox that they name.
