// Marks gear that needs 48V, and sockets that supply it.

pub view PowerBadge() { <span class="volts">"48V"</span> }
