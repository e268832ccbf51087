# Notes

## Open questions
- **Does a device that staff hold count as the client's way in?** Taken as yes, for as long as its
  holder works at the agency. Otherwise a departure could take nothing away.
- **May every assistant see every client?** Taken as yes. One server is one agency, and the spec
  doesn't assign assistants to clients.

## Rules that must always hold
1. Accounts that can only recover one another never count as safe.
2. A method that needs two things works only when both can be recovered.
3. When an assistant leaves or a phone is lost, every account that the client could no longer regain
   is reported, and no account that they still could.
4. No step of a handover list takes away the client's last way into any account.
5. Once a handover list has been followed, the client can regain every account without the people
   who are leaving and the devices that are lost.
6. One client's way in never depends on another client's things.
7. No password is asked for or kept, and nobody who has left the agency can see or change a record.
