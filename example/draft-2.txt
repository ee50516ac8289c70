Sensor Link Protocol, Draft 2

1 Scope
This standard specifies how battery-powered sensors exchange readings with a gateway.

2 Sensors

2.1 Keys
Each sensor may replace its session key once every hour.

2.2 Timeouts
An unanswered request shall be abandoned after thirty seconds.

3 Gateways

3.1 Auditing
The gateway should record each failed attempt to join in an audit log.

3.2 Timeouts
An unanswered request shall be abandoned after thirty seconds.

4 Frames

4.1 Header
Every frame begins with a four-octet header. Reserved bits shall be set to zero.

4.2 Integrity
A frame ends with a 32-bit checksum that covers its header and payload. A receiver shall
discard any frame whose checksum is wrong.
