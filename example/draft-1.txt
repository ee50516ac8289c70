Sensor Link Protocol, Draft 1

1 Scope
This standard specifies how battery-powered sensors exchange readings with a gateway.

2 Frames

2.1 Header
Every frame begins with a four-octet header. Reserved bits shall be set to zero.

2.2 Checksum
A frame ends with a 32-bit checksum that covers its header and payload.

2.3 Damaged frames
A receiver shall discard any frame whose checksum is wrong.

3 Timeouts
An unanswered request shall be abandoned after thirty seconds.

4 Security
Each sensor shall replace its session key once every hour. The gateway should record each
failed attempt to join in an audit log.

5 Legacy pairing
A four-digit code printed on the case may be used to pair older equipment.
