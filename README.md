# Roads With No Way Out

An HTTP service on Postgres that catches map edits which would trap drivers or cut off an address.
