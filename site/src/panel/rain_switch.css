input { align-self: center; }
